expect wrapped(" LOOK IN  THE OVEN ") == ["LOOK IN", "THE", "OVEN"]
expect written("  ").is_empty()
expect unwritable("It's 5!") is none and unwritable("café") == 'é'

test "every character stays inside its own cell" {
  for letter in "ABCDEFGHIJKLMNOPQRSTUVWXYZ0123456789!?.,'-+=*".chars {
    points = lines_of("{letter}").flat_map(line => line)
    expect not points.is_empty()
    expect points.all(point => point.x.abs() < cell.x / 2.0 and point.y.abs() < cell.y / 2.0)
  }
}

test "a message reads from left to right and from the top down" {
  // Each of these letters is one stroke, which starts at its top left corner.
  [l, v, _, z] = written("lvl z").map(stroke => stroke.line()[0]) else panic("it isn't 4 strokes")
  expect l.x < v.x and l.y == v.y and z.y > l.y
}
