// One of the two views, to look at and to draw on. It has three canvases, so that a move repaints
// little: one for the picture, one for the settled part of the stroke that's under way, and one for
// whatever follows the pointer. While the photo is dragged it has a canvas of its own, and all the
// strokes count as settled.
import browser
import ../paint/light
import ../paint/pen { Pen }
import ../paint/photos { OpenPhoto }
import ../paint/picture {
  paint_held_photo, paint_over_photo, paint_picture, paint_strokes, paint_unsettled,
}
import ../paint/scene { Scene }
import ../rules/geometry { Point, origin }
import ../rules/tracing { Pair }
import ../state/saving
import ../state/studio { Pointer }
import ./keys { arrow }

// The keys steer a pointer of their own, whose id no mouse or finger has.
const keyboard_id = -1

// On many keyboards, + is Shift and =.
table enlargement(key: Str) -> F64? {
  "+" or "=" => 1.05
  "-" or "_" => 1.0 / 1.05
  else       => none
}

fn pixels_per_step(event: KeyEvent) -> F64 {
  if event.shift { 2.0 } else { 10.0 }
}

// A canvas, with what has been painted on it since it was wiped.
data Layer { pen: Pen, scene: Scene, width: F64, pairs: List<Frozen<Pair>> = [] }

pub view Board(scene: Scene, label: Str) {
  var width = 0.0
  var layer: Layer? = none
  live resting: (OpenPhoto?, List<Frozen<Pair>>) = if studio.is_holding_photo {
    (none, [])
  } else {
    (studio.shown_photo, studio.shown.pairs)
  }

  live settled = if studio.is_holding_photo {
    saving.book.drawing.pairs
  } else {
    studio.draft.settled()
  }

  live movable = if studio.is_moving and scene.side == :mirror {
    studio.shown.photo()
  } else {
    none
  }

  live title = if studio.shown_photo is none { "{label}" } else { "{label}, showing a photo" }

  // This is where the keys are pointing, as shares of the board's width and height.
  var aim = Point(0.5, 0.5)
  live keyboard = Pointer {
    id: keyboard_id,
    side: scene.side,
    at: scene.point_at(@aim.x, @aim.y),
    pixel: scene.frame.width() / @width,
  }

  fn obey(event: KeyEvent) {
    is_plain = not (event.ctrl or event.alt or event.meta)
    if studio.is_moving {
      if is_plain { nudge_photo(event) }
    } else if event.key == "Enter" and not event.repeat {
      press_or_release()
    } else if is_plain {
      steer(event)
    }
  }

  fn nudge_photo(event: KeyEvent) {
    (way, scale) = (arrow(event.key), enlargement(event.key))
    if way is none and scale is none { return }
    event.prevent_default()
    shift = (way else origin) * (@keyboard.pixel * pixels_per_step(event))
    studio.nudge_photo(@keyboard, shift, scale else 1.0)
  }

  fn steer(event: KeyEvent) {
    way = arrow(event.key) else return
    event.prevent_default()
    step = way * (@keyboard.pixel * pixels_per_step(event))
    @aim = Point(
      (@aim.x + step.x / scene.frame.width()).clamp(0.0, 1.0),
      (@aim.y + step.y / scene.frame.height()).clamp(0.0, 1.0),
    )
    studio.move(@keyboard)
  }

  fn press_or_release() {
    if studio.gesture is none { studio.press(@keyboard) } else { studio.release(@keyboard) }
  }

  // A stroke that the keys leave unfinished is kept, and mustn't go on blocking other pointers.
  fn put_keys_away() {
    studio.release(@keyboard)
    studio.leave()
  }

  fn press(event: PointerEvent) {
    put_keys_away()
    studio.press(pointer_of(event, scene))
  }

  fn watch_width(element: HTMLElement) {
    ResizeObserver(_ => @width = element.get_bounding_client_rect().width).observe(element)
  }

  task show_picture {
    restart on @width, scene, @resting, saving.unit

    await next_draw()
    pen = pen_for(scene.side.name, scene, @width) else return
    paint_picture(pen, scene, @resting.0, @resting.1, saving.unit)
  }

  // Smearing every dot of the screen would hold the drag up, so it's coarser until that's over.
  task show_held_photo {
    run while studio.is_holding_photo
    restart on @width, scene, studio.shown_photo

    await next_draw()
    density = if scene.side == :mirror { 1.0 } else { 0.5 }
    pen = pen_for("held-{scene.side.name}", scene, @width, density: density) else return
    if studio.shown_photo is some(open) { paint_held_photo(pen, scene, open) }
  }

  task show_settled {
    restart on @width, scene, @settled

    await next_draw()
    is_current = @layer is some(it)
      and it.scene == scene
      and it.width == @width
      and @settled.starts_with(it.pairs)
    if not is_current {
      @layer = pen_for("settled-{scene.side.name}", scene, @width)
        .map(pen => Layer { pen, scene, width: @width })
    }

    if edit @layer is some(layer) {
      fresh = @settled[layer.pairs.size..]
      if studio.is_holding_photo {
        paint_over_photo(layer.pen, scene, fresh)
      } else {
        paint_strokes(layer.pen, scene, fresh)
      }

      layer.pairs = @settled
    }
  }

  task show_pointer {
    restart on @width, scene, studio.draft, studio.pointer, studio.brush, @movable

    await next_draw()
    pen = pen_for("overlay-{scene.side.name}", scene, @width) else return
    paint_unsettled(pen, scene, studio.draft)
    if @movable is some(photo) { photos.paint_handles(pen, photo) }
    if studio.is_moving { return }
    pointer = studio.pointer else return
    if pointer.id == keyboard_id and pointer.side == scene.side {
      light.paint_crosshair(pen, pointer.at)
    }

    ray = light.ray_through(scene.camera, pointer.side, pointer.at) else return
    light.paint_ray(pen, scene, ray, studio.brush.thickness.width)
  }

  <div
    id="board-{scene.side.name}"
    class="board {scene.side.name}"
    class.movable={@movable is not none}
    role="application"
    aria-label="Draw on the {if scene.side == :mirror { "can" } else { "paper" }}"
    aria-describedby="keys-{scene.side.name}"
    tabindex="0"
    on.mount={watch_width(element)}
    on.keydown={obey(event)}
    on.keyup={
      if studio.is_holding_photo {
        studio.release(@keyboard)
      } else if event.key == "Tab" {
        studio.move(@keyboard)
      }
    }
    on.blur={put_keys_away()}
    on.pointerenter={if event.touch or event.pen { leave_field() }}
    on.pointerdown={if event.button == 0 { press(event) }}
    on.pointermove={studio.move(pointer_of(event, scene))}
    on.pointerup={studio.release(pointer_of(event, scene))}
    on.pointercancel={studio.interrupt(pointer_of(event, scene))}
    on.pointerleave={studio.leave()}
    on.contextmenu={if studio.gesture is not none { event.prevent_default() }}
  >
    <canvas
      id={scene.side.name}
      role="img"
      aria-label="{@title}, with {studio.shown.pairs.size.with_noun("stroke", "strokes")}"
    ></canvas>
    if studio.is_holding_photo {
      <canvas id="held-{scene.side.name}" class="overlay" aria-hidden="true"></canvas>
    }
    <canvas id="settled-{scene.side.name}" class="overlay" aria-hidden="true"></canvas>
    <canvas id="overlay-{scene.side.name}" class="overlay" aria-hidden="true"></canvas>
    <small id="keys-{scene.side.name}">
      if studio.is_moving {
        "Arrows move the photo in the can, finely with Shift. + and - resize it."
      } else {
        "Arrows move, finely with Shift. Enter starts and ends a stroke."
      }
    </small>
  </div>
}

// A typed length only counts once its field is left, and only a mouse's drag does that by itself.
// This comes before the press, since a new measurement ends the stroke that's under way.
fn leave_field() {
  if document.active_element?.as<HTMLInputElement>() is some(field) { field.blur() }
}

fn pen_for(id: Str, scene: Scene, width: F64, density: F64? = none) -> Pen? {
  canvas = try document.element("canvas#{id}").as<HTMLCanvasElement>()
  Pen(canvas, scene.frame, width, density else window.device_pixel_ratio)
}

// A drag that leaves the board goes on along its edge.
fn pointer_of(event: PointerEvent, scene: Scene) -> Pointer {
  across = (event.x / event.width).clamp(0.0, 1.0)
  down = (event.y / event.height).clamp(0.0, 1.0)
  Pointer {
    id: event.id,
    side: scene.side,
    at: scene.point_at(across, down),
    pixel: scene.frame.width() / event.width,
  }
}
