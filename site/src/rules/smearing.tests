import ./model { Percent, between }
import ./setup { Setup }

fn Grid.middle_of(self, dot: Int) -> Point {
  Point(
    @frame.left + (F64(dot % @across) + 0.5) * @frame.width() / F64(@across),
    @frame.top + (F64(dot / @across) + 0.5) * @frame.height() / F64(@down),
  )
}

// Each dot's red says how far across it is, and its green how far down.
fn ramps() -> List<u8> {
  var colors = List<u8>()
  for dot in 0..256 * 256 { colors.extend([u8(dot % 256), u8(dot / 256), 77, 255]) }
  colors
}

test "on any table, each dot of the sheet gets the color that the can shows there" (
  setup: Setup,
  x: Percent,
  y: Percent,
) {
  set_time_limit(120s)
  corner = Point(between(-60.0, 28.0, x), between(-32.0, -120.0, y))
  frame = Rect { left: corner.x, top: corner.y, right: corner.x + 32.0, bottom: corner.y + 32.0 }
  source = Grid { frame, across: 256, down: 256 }
  target = Grid { frame: setup.ink_area(), across: 61, down: 43 }
  smear = smeared(Camera(setup), source, ramps(), target, point => point)
  for dot in 0..61 * 43 {
    [red, green, blue, opacity] = smear[4 * dot..4 * dot + 4] else panic("a dot has four bytes")
    paper = target.middle_of(dot)
    if opacity > 0 {
      shown = model.reflected_at(setup, paper, widest_degrees: 75.1) else panic("it's out of sight")
      expect blue == 77 and opacity == 255
      expect shown.distance(corner + Point(F64(red) + 0.5, F64(green) + 0.5) / 8.0) < 0.2
    } else {
      shown = model.reflected_at(setup, paper, 74.9, setup.can_height - 0.1) else continue
      expect not frame.grown(-0.2).has(shown)
    }
  }
}

test "the smear has no gaps or seams, even where it's half clear" {
  setup = Setup { can_height: 250.0 }
  source = Grid {
    frame: Rect { left: -200.0, top: -600.0, right: 200.0, bottom: 300.0 },
    across: 4,
    down: 4,
  }

  // Its middle column lies right along one of the net's rays.
  frame = Rect { left: -100.0, top: 34.0, right: 100.0, bottom: 136.0 }
  target = Grid { frame, across: 1001, down: 500 }
  smear = smeared(Camera(setup), source, List.filled(64, u8(128)), target, point => point)
  expect smear.all(level => level == 128)
}

test "a clear dot doesn't darken the one beside it" {
  source = Grid { frame: Rect { left: 0.0, top: 0.0, right: 1.0, bottom: 1.0 }, across: 2, down: 2 }
  colors: List<u8> = [250, 200, 10, 255, 0, 0, 0, 0, 250, 200, 10, 255, 0, 0, 0, 0]
  var smear = List.filled(4, u8(0))
  blend(source, colors, 0.8, 0.5, edit smear, 0)
  expect smear == [250, 200, 10, 51]
}
