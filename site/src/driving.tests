// Steps and questions that the page's tests share. Points are in a view's own coordinates.
import test_tabs { BrowserTab, TestColor, css }
import ./paint/scene { Scene }
import ./rules/camera { Camera }
import ./rules/geometry { Point }
import ./rules/model
import ./rules/setup { Setup }
import ./rules/stroke { Side }

pub fn pixel_of(tab: BrowserTab, side: Side, point: Point, setup: Setup = Setup {}) -> Point {
  camera = Camera(setup)
  frame = if side == :mirror {
    Scene.close_up(camera).frame
  } else {
    Scene.from_above(camera).frame
  }

  scale = tab.bounding_box(css("#{side.name}")).width / frame.width()
  (point - Point(frame.left, frame.top)) * scale
}

pub fn hex(color: TestColor) -> Text { "#{color.r.hex(2)}{color.g.hex(2)}{color.b.hex(2)}" }

pub fn color_in(tab: BrowserTab, side: Side, point: Point, setup: Setup = Setup {}) -> Text {
  pixel = pixel_of(tab, side, point, setup)
  hex(tab.color_at(css("#{side.name}"), pixel.x, pixel.y))
}

// Where the plain ray tracer says that a point of the picture comes from.
pub fn landing(picture: Point, setup: Setup = Setup {}) -> Point {
  model.seen_at(setup, picture) else panic("that point isn't on the can")
}
