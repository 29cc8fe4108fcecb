const part = Crop { left: 100, top: 200, right: 400, bottom: 900 }

test "a quarter turn clockwise takes the left half to the top" {
  expect Trim { crop: Crop { right: 500 } }.turned()
    == Trim { turns: 1, crop: Crop { bottom: 500 } }
  expect Trim { crop: part }.turned_back()
    == Trim { turns: 3, crop: Crop { left: 200, top: 600, right: 900, bottom: 900 } }
}

test "a rectangle stops at the photo's edges, and a corner stops short of its opposite" {
  expect part.shifted(-5000, 50) == Crop { left: 0, top: 250, right: 300, bottom: 950 }
  expect part.stretched(:top_right, 5000, 5000) == Crop { ..part, top: 880, right: 1000 }
  expect part.stretched(:bottom_left, 50, -50) == Crop { ..part, left: 150, bottom: 850 }
}

test "a rectangle can be drawn in any direction, but not by a tap" {
  expect Crop.between((400, 200), (100, 900)) == part
  expect Crop.between((400, 200), (405, 900)) is none
}
