// One of the two views, to look at and to draw on. It has three canvases, so that a move repaints
// little: one for the picture, one for the settled part of the stroke that's under way, and one for
// whatever follows the pointer.
import browser
import ../paint/light
import ../paint/pen { Pen }
import ../paint/picture { paint_picture, paint_strokes, paint_unsettled }
import ../paint/scene { Scene }
import ../rules/geometry { Point }
import ../rules/tracing { Pair }
import ../state/studio { Pointer }

// The keys steer a pointer of their own, whose id no mouse or finger has.
const keyboard_id = -1

table arrow(key: Str) -> Point? {
  "ArrowLeft"  => Point(-1.0, 0.0)
  "ArrowRight" => Point(1.0, 0.0)
  "ArrowUp"    => Point(0.0, -1.0)
  "ArrowDown"  => Point(0.0, 1.0)
  else         => none
}

// A canvas, with what has been painted on it since it was wiped.
data Layer { pen: Pen, scene: Scene, width: F64, pairs: List<Frozen<Pair>> = [] }

pub view Board(scene: Scene, label: Str) {
  var width = 0.0
  var layer: Layer? = none
  live settled = studio.draft.settled()

  live title = if studio.shown_photo is none { "{label}" } else { "{label}, showing a photo" }

  // This is where the keys are pointing, as shares of the board's width and height.
  var aim = Point(0.5, 0.5)
  live keyboard = Pointer {
    id: keyboard_id,
    side: scene.side,
    at: scene.point_at(@aim.x, @aim.y),
    pixel: scene.frame.width() / @width,
  }

  fn steer(event: KeyEvent) {
    if event.ctrl or event.alt or event.meta { return }
    way = arrow(event.key) else return
    event.prevent_default()
    step = way * (@keyboard.pixel * if event.shift { 2.0 } else { 10.0 })
    @aim = Point(
      (@aim.x + step.x / scene.frame.width()).clamp(0.0, 1.0),
      (@aim.y + step.y / scene.frame.height()).clamp(0.0, 1.0),
    )
    studio.move(@keyboard)
  }

  fn press_or_release() {
    if studio.gesture is none { studio.press(@keyboard) } else { studio.release(@keyboard) }
  }

  // A stroke that the keys leave unfinished is kept, and mustn't go on blocking other pointers.
  fn put_keys_away() {
    studio.release(@keyboard)
    studio.leave()
  }

  fn press(event: PointerEvent) {
    put_keys_away()
    studio.press(pointer_of(event, scene))
  }

  fn watch_width(element: HTMLElement) {
    ResizeObserver(_ => @width = element.get_bounding_client_rect().width).observe(element)
  }

  task show_picture {
    restart on @width, scene, studio.shown, studio.shown_photo, studio.unit

    await next_draw()
    pen = pen_for(scene.side.name, scene, @width) else return
    paint_picture(pen, scene, studio.shown_photo, studio.shown.pairs, studio.unit)
  }

  task show_settled {
    restart on @width, scene, @settled

    await next_draw()
    is_current = @layer is some(it)
      and it.scene == scene
      and it.width == @width
      and @settled.starts_with(it.pairs)
    if not is_current {
      @layer = pen_for("settled-{scene.side.name}", scene, @width)
        .map(pen => Layer { pen, scene, width: @width })
    }

    if edit @layer is some(layer) {
      paint_strokes(layer.pen, scene, @settled[layer.pairs.size..])
      layer.pairs = @settled
    }
  }

  task show_pointer {
    restart on @width, scene, studio.draft, studio.pointer, studio.brush

    await next_draw()
    pen = pen_for("overlay-{scene.side.name}", scene, @width) else return
    paint_unsettled(pen, scene, studio.draft)
    pointer = studio.pointer else return
    if pointer.id == keyboard_id and pointer.side == scene.side {
      light.paint_crosshair(pen, pointer.at)
    }

    ray = light.ray_through(scene.camera, pointer.side, pointer.at) else return
    light.paint_ray(pen, scene, ray, studio.brush.thickness.width)
  }

  <div
    class="board {scene.side.name}"
    role="application"
    aria-label="Draw on the {if scene.side == :mirror { "can" } else { "paper" }}"
    aria-describedby="keys-{scene.side.name}"
    tabindex="0"
    on.mount={watch_width(element)}
    on.keydown={
      if event.key == "Enter" and not event.repeat { press_or_release() } else { steer(event) }
    }
    on.keyup={if event.key == "Tab" { studio.move(@keyboard) }}
    on.blur={put_keys_away()}
    on.pointerenter={if event.touch or event.pen { leave_field() }}
    on.pointerdown={if event.button == 0 { press(event) }}
    on.pointermove={studio.move(pointer_of(event, scene))}
    on.pointerup={studio.release(pointer_of(event, scene))}
    on.pointercancel={studio.interrupt(pointer_of(event, scene))}
    on.pointerleave={studio.leave()}
    on.contextmenu={if studio.gesture is not none { event.prevent_default() }}
  >
    <canvas
      id={scene.side.name}
      role="img"
      aria-label="{@title}, with {studio.shown.pairs.size.with_noun("stroke", "strokes")}"
    ></canvas>
    <canvas id="settled-{scene.side.name}" class="overlay" aria-hidden="true"></canvas>
    <canvas id="overlay-{scene.side.name}" class="overlay" aria-hidden="true"></canvas>
    <small id="keys-{scene.side.name}">
      "Arrows move, finely with Shift. Enter starts and ends a stroke."
    </small>
  </div>
}

// A typed length only counts once its field is left, and only a mouse's drag does that by itself.
// This comes before the press, since a new measurement ends the stroke that's under way.
fn leave_field() {
  if document.active_element?.as<HTMLInputElement>() is some(field) { field.blur() }
}

fn pen_for(id: Str, scene: Scene, width: F64) -> Pen? {
  canvas = try document.element("canvas#{id}").as<HTMLCanvasElement>()
  Pen(canvas, scene.frame, width, window.device_pixel_ratio)
}

// A drag that leaves the board goes on along its edge.
fn pointer_of(event: PointerEvent, scene: Scene) -> Pointer {
  across = (event.x / event.width).clamp(0.0, 1.0)
  down = (event.y / event.height).clamp(0.0, 1.0)
  Pointer {
    id: event.id,
    side: scene.side,
    at: scene.point_at(across, down),
    pixel: scene.frame.width() / event.width,
  }
}
