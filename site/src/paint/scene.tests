import ../rules/model
import ../rules/setup { Setup }

test "a dot beside a big can has its partner in view, when it's seen from high above" {
  setup = Setup { can_width: 120.0, can_height: 250.0, eye_height: 550.0, eye_distance: 200.0 }
  partner = model.shown_at(setup, Point(130.0, -10.0)) else panic("it's out of sight")
  expect Scene.close_up(Camera(setup)).frame.has(partner)
}
