// The dialog that shows the whole photo flat, to choose a part of it and turn it.
import browser
import icons { Icon }
import widgets/dialog
import ../paint/pen { Pen }
import ../paint/photos { OpenPhoto }
import ../rules/geometry { Point }
import ../rules/photo { Photo }
import ../rules/trim { Corner, Crop, Trim, whole }
import ../state/studio
import ./keys

// This is how many pixels long the flat photo is painted. The style sheet fits it to the window.
const flat_length = 1400.0

pub view TrimDialog(open: OpenPhoto, on.close) {
  var trim = open.pair.photo.trim

  fn finish() {
    studio.trim_photo(@trim)
    on.close()
  }

  <dialog.Dialog class="trim-dialog" aria-label="Trim the photo" on.close={on.close()}>
    <h2>"Trim the photo"</h2>
    <small class="muted" id="trim-hint">
      "Drag the corners, or tab to one and use the arrows, finely with Shift."
    </small>
    <Stage open={open} trim={edit @trim}/>
    <div class="choices">
      <div class="segmented" role="group" aria-label="Shape">
        <button aria-pressed={not @trim.is_oval} on.click={@trim.is_oval = false}>
          "Rectangle"
        </button>
        <button aria-pressed={@trim.is_oval} on.click={@trim.is_oval = true}>"Oval"</button>
      </div>
      <button class="ghost" on.click={@trim = @trim.turned_back()}>
        <Icon name={icons.rotate_ccw}/>"Turn left"
      </button>
      <button class="ghost" on.click={@trim = @trim.turned()}>
        <Icon name={icons.rotate_cw}/>"Turn right"
      </button>
      <button class="ghost" on.click={@trim.crop = Crop {}}>"Whole photo"</button>
    </div>
    <footer>
      <button on.click={on.close()}>"Cancel"</button>
      <button class="primary" on.click={finish()}>"Done"</button>
    </footer>
  </dialog.Dialog>
}

// What a drag has hold of. One that begins anywhere else draws a new rectangle.
type Grip = corner(Corner) | inside | nothing

data Drag { pointer: Int, grip: Grip, from: (Int, Int), before: Crop }

view Stage(open: OpenPhoto, edit trim: Trim) {
  var pressed = Grip.nothing
  var drag: Drag? = none
  live flat =
    Photo(open.pair.photo.image, Trim { turns: @trim.turns }, geometry.origin, flat_length)
  live shape = @flat.box().width() / @flat.box().height()

  task show_photo {
    restart on @flat, open.bitmap

    await next_draw()
    canvas = document.element("canvas#flat").as<HTMLCanvasElement>() else return
    pen = Pen(canvas, @flat.box(), max(@flat.box().width(), 1.0), 1.0) else return
    photos.paint_flat(pen, @flat, open.bitmap)
  }

  // The part that was pressed has already heard of it. The whole photo has no room to move.
  fn press(event: PointerEvent) {
    grip = if @pressed == :inside and @trim.crop == Crop {} { Grip.nothing } else { @pressed }
    @pressed = :nothing
    if @drag is none and event.button == 0 {
      @drag = Drag { pointer: event.id, grip, from: marks_at(event), before: @trim.crop }
    }
  }

  fn follow(event: PointerEvent) {
    held = @drag else return
    if held.pointer != event.id { return }
    to = marks_at(event)
    (across, down) = (to.0 - held.from.0, to.1 - held.from.1)
    @trim.crop = match held.grip {
      :corner(corner) => held.before.stretched(corner, across, down)
      :inside => held.before.shifted(across, down)
      :nothing => Crop.between(held.from, to) else held.before
    }
  }

  fn let_go(event: PointerEvent) {
    if @drag?.pointer == event.id { @drag = none }
  }

  <div
    class="stage"
    style.aspect-ratio="{@shape}"
    style.max-width="{@shape * 52.0}dvh"
    on.pointerdown={press(event)}
    on.pointermove={follow(event)}
    on.pointerup={let_go(event)}
    on.pointercancel={let_go(event)}
  >
    <canvas id="flat" role="img" aria-label="The whole photo"></canvas>
    <div class="veil">
      <Frame crop={@trim.crop} class="window" class.oval={@trim.is_oval}></Frame>
    </div>
    <Frame crop={@trim.crop} class="chosen">
      <div
        class="inside"
        role="application"
        tabindex="0"
        aria-label="The chosen part, {described(@trim.crop)}"
        aria-describedby="trim-hint"
        on.pointerdown={@pressed = :inside}
        on.keydown={if step_for(event) is some((x, y)) { @trim.crop = @trim.crop.shifted(x, y) }}
      ></div>
      for corner in Corner.all {
        <div
          class="corner {corner.name}"
          role="application"
          tabindex="0"
          aria-label="{corner.label} corner"
          aria-describedby="trim-hint"
          on.pointerdown={@pressed = :corner(corner)}
          on.keydown={
            if step_for(event) is some((x, y)) { @trim.crop = @trim.crop.stretched(corner, x, y) }
          }
        ></div>
      }
    </Frame>
  </div>
}

view Frame(crop: Crop, children: view(), ...div) {
  <div
    style.left="{percent(crop.left)}%"
    style.top="{percent(crop.top)}%"
    style.width="{percent(crop.right - crop.left)}%"
    style.height="{percent(crop.bottom - crop.top)}%"
    ...
  >
    children()
  </div>
}

fn percent(mark: Int) -> F64 { F64(mark) * 100.0 / F64(whole) }

fn described(crop: Crop) -> Text {
  "{percent(crop.left)}% to {percent(crop.right)}% across and {percent(crop.top)}% to {percent(crop.bottom)}% down"
}

// These run on beyond the photo's edges.
fn marks_at(event: PointerEvent) -> (Int, Int) {
  at = Point(event.x / event.width, event.y / event.height) * F64(whole)
  (at.x.round().to_int_clamped(), at.y.round().to_int_clamped())
}

fn step_for(event: KeyEvent) -> (Int, Int)? {
  if event.ctrl or event.alt or event.meta { return none }
  step = (try keys.arrow(event.key)) * if event.shift { 2.0 } else { 20.0 }
  event.prevent_default()
  (step.x.to_int_clamped(), step.y.to_int_clamped())
}
