// A canvas to paint on. Points are in the frame's coordinates, and sizes are in CSS pixels, so that
// a guide line or a label is as easy to see at any scale.
import browser
import ../rules/geometry { Point, Rect }
import ../rules/smearing { Grid }

pub type Pen {
  pub readonly context: CanvasRenderingContext2D,
  frame: Rect,
  // This is the size of a CSS pixel, in the frame's coordinates.
  pub readonly pixel: F64,
}

// Wipes a canvas that's `width` CSS pixels wide, with `density` of its own pixels to each of those.
pub fn Pen.new(canvas: HTMLCanvasElement, frame: Rect, width: F64, density: F64) -> Pen? {
  if width < 1.0 { return none }
  across = (width * density).round()
  down = (across * frame.height() / frame.width()).round()
  canvas.width = across
  canvas.height = down
  context = try canvas.get_context("2d")
  context.scale(across / frame.width(), down / frame.height())
  context.translate(-frame.left, -frame.top)
  context.line_join = :round
  Pen { context, frame, pixel: frame.width() / width }
}

// A canvas that isn't on the page, and whose dots are quick to read and write.
pub fn scratch_canvas() -> HTMLCanvasElement {
  canvas = document.create_element("canvas").as<HTMLCanvasElement>() else panic("it's a canvas")
  _ = canvas.get_context("2d", will_read_frequently: true)
  canvas
}

fn Pen.follow(self, points: [Point]) {
  for i, point in points {
    if i == 0 { @context.move_to(point.x, point.y) } else { @context.line_to(point.x, point.y) }
  }
}

fn Pen.flood(self, polygon: [Point]) {
  @context.begin_path()
  @follow(polygon)
  @context.fill()
}

pub fn Pen.fill(self, polygon: [Point], color: Str) {
  @context.fill_style = color
  @flood(polygon)
}

// Each stop is a share of the way from one point to the other, and the color there.
pub fn Pen.blend(self, polygon: [Point], from: Point, to: Point, stops: [(F64, Str)]) {
  gradient = @context.create_linear_gradient(from.x, from.y, to.x, to.y)
  for (share, color) in stops { gradient.add_color_stop(share, color) }
  @context.fill_style = gradient
  @flood(polygon)
}

// Covers all that isn't clipped with slanting lines.
pub fn Pen.hatch(self, color: Str, width: F64, gap: F64) {
  step = gap * @pixel
  @context.begin_path()
  for i in 0..=((@frame.width() + @frame.height()) / step).to_int_clamped(0, 5000) {
    x = @frame.left + F64(i) * step
    @follow([Point(x, @frame.top), Point(x - @frame.height(), @frame.bottom)])
  }

  @trace_path(color, width, 0.0)
}

pub fn Pen.line(self, points: [Point], color: Str, width: F64 = 1.0, dash: F64 = 0.0) {
  @context.begin_path()
  @follow(points)
  @trace_path(color, width, dash)
}

fn Pen.trace_path(self, color: Str, width: F64, dash: F64) {
  @context.stroke_style = color
  @context.line_width = width * @pixel
  @context.set_line_dash(List.filled(if dash > 0.0 { 2 } else { 0 }, dash * @pixel))
  @context.stroke()
}

pub fn Pen.circle(self, center: Point, radius: F64) -> List<Point> {
  geometry.ellipse(center, Point(radius, radius) * @pixel)
}

pub fn Pen.write(
  self,
  text: Str,
  at: Point,
  size: F64,
  color: Str,
  align: CanvasTextAlign = :center,
  weight: Int = 400,
) {
  @context.save()
  @context.translate(at.x, at.y)

  // Browsers space very small type badly, so it's set large and scaled down.
  @context.scale(size * @pixel / 40.0, size * @pixel / 40.0)
  @context.font = "{weight} 40px Helvetica, Arial, sans-serif"
  @context.text_align = align
  @context.text_baseline = :middle
  @context.fill_style = color
  @context.fill_text(text, 0, 0)
  @context.restore()
}

pub fn Pen.inside(self, polygon: [Point], paint: fn()) {
  @context.save()
  @context.begin_path()
  @follow(polygon)
  @context.clip()
  paint()
  @context.restore()
}

// The polygon mustn't cross itself.
pub fn Pen.outside(self, polygon: [Point], paint: fn()) {
  @context.save()
  @context.begin_path()
  @follow(@frame.corners())
  @follow(polygon)
  @context.clip(CanvasFillRule.evenodd)
  paint()
  @context.restore()
}

// The block of the canvas's own dots that covers an area, as far as that's on the canvas.
pub fn Pen.grid_over(self, area: Rect) -> Grid? {
  part = try area.overlap(@frame)
  wide = @frame.width() / F64(@context.canvas.width)
  tall = @frame.height() / F64(@context.canvas.height)
  left = @frame.left + ((part.left - @frame.left) / wide).floor() * wide
  top = @frame.top + ((part.top - @frame.top) / tall).floor() * tall
  across = ((part.right - left) / wide).ceil().to_int_clamped(1)
  down = ((part.bottom - top) / tall).ceil().to_int_clamped(1)
  frame = Rect { left, top, right: left + F64(across) * wide, bottom: top + F64(down) * tall }
  Grid { frame, across, down }
}

// All that's been painted.
pub fn Pen.dots(self) -> (Grid, List<u8>) {
  grid = Grid { frame: @frame, across: @context.canvas.width, down: @context.canvas.height }
  (grid, @context.get_image_data(0, 0, grid.across, grid.down).data.list())
}

// They go by way of another canvas, so that they're clipped and blended as any other paint is.
pub fn Pen.put_dots(self, grid: Grid, colors: [u8]) {
  canvas = scratch_canvas()
  canvas.width = grid.across
  canvas.height = grid.down
  context = canvas.get_context("2d") else panic("a new canvas has a 2D context")
  context.put_image_data(ImageData(Uint8ClampedArray(colors), grid.across, grid.down), 0, 0)
  area = grid.frame
  @context.draw_image(canvas, area.left, area.top, area.width(), area.height())
}
