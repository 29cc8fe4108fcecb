import ../rules/model
import ../rules/setup { Setup }

test "a dot beside a big can has its partner in view, when it's seen from high above" {
  setup = Setup { can_width: 120.0, can_height: 250.0, eye_height: 550.0, eye_distance: 200.0 }
  partner = model.shown_at(setup, Point(130.0, -10.0)) else panic("it's out of sight")
  expect Scene.close_up(Camera(setup)).frame.has(partner)
}

test "every view holds all that can be printed and seen" (setup: Setup) {
  camera = Camera(setup)
  views_of_can = [Scene.close_up(camera), Scene.stepped_back(camera)]
  from_above = Scene.from_above(camera)
  for paper in List.filled_by(1600, i => Point(F64(i % 40) - 19.5, F64(i / 40) - 7.0) * 10.0) {
    if not setup.ink_area().has(paper) { continue }
    partner = model.shown_at(setup, paper) else continue
    expect from_above.frame.has(paper) and views_of_can.all(scene => scene.frame.has(partner))
  }
}
