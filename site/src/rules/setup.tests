test "a drink can stands 64 mm from the far edge of an A4 sheet" {
  expect Setup {}.sheet() == Rect { left: -148.5, top: -64.0, right: 148.5, bottom: 146.0 }
  expect Setup {}.ink_area() == Rect { left: -138.5, top: -36.0, right: 138.5, bottom: 136.0 }
}

test "a saved setup with an impossible can isn't read" {
  expect json.try_decode<Setup>(`{"can_width":80}`) == Setup { can_width: 80.0 }
  expect json.try_decode<Setup>(`{"can_width":0}`) is none
}
