// One of the two views, to look at and to draw on. This hears the pointers and the keys, and
// canvases.stet shows what they do.
import browser
import ../paint/scene { Scene }
import ../rules/geometry { Point, origin }
import ../state/studio { Pointer }
import ./canvases { Canvases }
import ./keys { arrow, keyboard_id }

// On many keyboards, + is Shift and =.
table enlargement(key: Str) -> F64? {
  "+" or "=" => 1.05
  "-" or "_" => 1.0 / 1.05
  else       => none
}

fn pixels_per_step(event: KeyEvent) -> F64 {
  if event.shift { 2.0 } else { 10.0 }
}

pub view Board(scene: Scene, label: Str) {
  var width = 0.0
  live movable = if studio.is_moving and scene.side == :mirror {
    studio.shown.photo()
  } else {
    none
  }

  // This is where the keys are pointing, as shares of the board's width and height.
  var aim = Point(0.5, 0.5)
  live keyboard = Pointer {
    id: keyboard_id,
    side: scene.side,
    at: scene.point_at(@aim.x, @aim.y),
    pixel: scene.frame.width() / @width,
  }

  fn obey(event: KeyEvent) {
    is_plain = not (event.ctrl or event.alt or event.meta)
    if studio.is_moving {
      if is_plain { nudge_photo(event) }
    } else if event.key == "Enter" and not event.repeat {
      press_or_release()
    } else if is_plain {
      steer(event)
    }
  }

  fn nudge_photo(event: KeyEvent) {
    (way, scale) = (arrow(event.key), enlargement(event.key))
    if way is none and scale is none { return }
    event.prevent_default()
    shift = (way else origin) * (@keyboard.pixel * pixels_per_step(event))
    studio.nudge_photo(@keyboard, shift, scale else 1.0)
  }

  fn steer(event: KeyEvent) {
    way = arrow(event.key) else return
    event.prevent_default()
    step = way * (@keyboard.pixel * pixels_per_step(event))
    @aim = Point(
      (@aim.x + step.x / scene.frame.width()).clamp(0.0, 1.0),
      (@aim.y + step.y / scene.frame.height()).clamp(0.0, 1.0),
    )
    studio.move(@keyboard)
  }

  fn press_or_release() {
    if studio.gesture is none { studio.press(@keyboard) } else { studio.release(@keyboard) }
  }

  // A stroke that the keys leave unfinished is kept, and mustn't go on blocking other pointers.
  fn put_keys_away() {
    studio.release(@keyboard)
    studio.leave()
  }

  fn press(event: PointerEvent) {
    put_keys_away()
    studio.press(pointer_of(event, scene))
  }

  fn watch_width(element: HTMLElement) {
    ResizeObserver(_ => @width = element.get_bounding_client_rect().width).observe(element)
  }

  <div
    id="board-{scene.side.name}"
    class="board {scene.side.name}"
    class.movable={@movable is not none}
    role="application"
    aria-label="Draw on the {if scene.side == :mirror { "can" } else { "paper" }}"
    aria-describedby="keys-{scene.side.name}"
    tabindex="0"
    on.mount={watch_width(element)}
    on.keydown={obey(event)}
    on.keyup={
      if studio.is_holding_photo {
        studio.release(@keyboard)
      } else if event.key == "Tab" {
        studio.move(@keyboard)
      }
    }
    on.blur={put_keys_away()}
    on.pointerenter={if event.touch or event.pen { leave_field() }}
    on.pointerdown={if event.button == 0 { press(event) }}
    on.pointermove={studio.move(pointer_of(event, scene))}
    on.pointerup={studio.release(pointer_of(event, scene))}
    on.pointercancel={studio.interrupt(pointer_of(event, scene))}
    on.pointerleave={studio.leave()}
    on.contextmenu={if studio.gesture is not none { event.prevent_default() }}
  >
    <Canvases scene={scene} width={@width} label={label} movable={@movable}/>
    <small id="keys-{scene.side.name}">
      if studio.is_moving {
        "Arrows move the photo in the can, finely with Shift. + and - resize it."
      } else {
        "Arrows move, finely with Shift. Enter starts and ends a stroke."
      }
    </small>
  </div>
}

// A typed length only counts once its field is left, and only a mouse's drag does that by itself.
// This comes before the press, since a new measurement ends the stroke that's under way.
fn leave_field() {
  if document.active_element?.as<HTMLInputElement>() is some(field) { field.blur() }
}

// A drag that leaves the board goes on along its edge.
fn pointer_of(event: PointerEvent, scene: Scene) -> Pointer {
  across = (event.x / event.width).clamp(0.0, 1.0)
  down = (event.y / event.height).clamp(0.0, 1.0)
  Pointer {
    id: event.id,
    side: scene.side,
    at: scene.point_at(across, down),
    pixel: scene.frame.width() / event.width,
  }
}
