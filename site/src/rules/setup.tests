test "a drink can stands 64 mm from the far edge of an A4 sheet" {
  expect Setup {}.sheet() == Rect { left: -148.5, top: -64.0, right: 148.5, bottom: 146.0 }
  expect Setup {}.ink_area() == Rect { left: -138.5, top: -36.0, right: 138.5, bottom: 136.0 }
}

test "a saved setup with an impossible can isn't read" {
  expect json.try_decode<Setup>(`{"can_width":80}`) == Setup { can_width: 80.0 }
  expect json.try_decode<Setup>(`{"can_width":0}`) is none
}

test "an older save is for a printer at 100%, and an impossible figure isn't read" {
  expect json.decode<Setup>(`{"paper":"a3"}`).prints_at == 1000
  expect json.try_decode<Setup>(`{"prints_at":899}`) is none
}

test "the margins grow only for a printer that can't reach them" {
  for prints_at in 969..=1100 {
    expect Setup { prints_at }.sheet() == Setup {}.sheet()
    expect Setup { prints_at }.ink_area() == Setup {}.ink_area()
  }

  // Of A4, 286 by 199 can be sent, and that comes out as 257.4 by 179.1.
  area = Setup { prints_at: 900 }.ink_area()
  expect area.left.is_near(-128.7, 1e-9) and area.right.is_near(128.7, 1e-9)
  expect area.top.is_near(-36.0, 1e-9) and area.bottom.is_near(125.1, 1e-9)
}

test "at 100%, what's sent is the sheet less 10 mm all around" {
  expect Setup {}.sent_area() == Rect { left: 10.0, top: 10.0, right: 287.0, bottom: 200.0 }
}
