// One of the two views, to look at and to draw on. Whatever follows the pointer is on a second
// canvas, so that moving doesn't repaint the whole picture.
import browser
import ../paint/light
import ../paint/pen { Pen }
import ../paint/picture { paint_picture, paint_strokes }
import ../paint/scene { Scene }
import ../state/studio { Pointer }

pub view Board(scene: Scene, label: Str) {
  var width = 0.0

  fn watch_width(element: HTMLElement) {
    ResizeObserver(_ => @width = element.get_bounding_client_rect().width).observe(element)
  }

  task show_picture {
    restart on @width, scene, studio.shown, studio.unit

    await next_draw()
    pen = pen_for(scene.side.name, scene, @width) else return
    paint_picture(pen, scene, studio.shown.pairs, studio.unit)
  }

  task show_pointer {
    restart on @width, scene, studio.draft, studio.pointer, studio.brush

    await next_draw()
    pen = pen_for("overlay-{scene.side.name}", scene, @width) else return
    paint_strokes(pen, scene, studio.draft.pairs)
    pointer = studio.pointer else return
    ray = light.ray_through(scene.camera, pointer.side, pointer.at) else return
    light.paint_ray(pen, scene, ray, studio.brush.thickness.width)
  }

  <div
    class="board {scene.side.name}"
    on.mount={watch_width(element)}
    on.pointerenter={if event.touch or event.pen { leave_field() }}
    on.pointerdown={if event.button == 0 { studio.press(pointer_of(event, scene)) }}
    on.pointermove={studio.move(pointer_of(event, scene))}
    on.pointerup={studio.release(pointer_of(event, scene))}
    on.pointercancel={studio.interrupt(pointer_of(event, scene))}
    on.pointerleave={studio.leave()}
    on.contextmenu={if studio.gesture is not none { event.prevent_default() }}
  >
    <canvas
      id={scene.side.name}
      role="img"
      aria-label="{label}, with {studio.shown.pairs.size.with_noun("stroke", "strokes")}"
    ></canvas>
    <canvas id="overlay-{scene.side.name}" class="overlay" aria-hidden="true"></canvas>
  </div>
}

// A typed length only counts once its field is left, and only a mouse's drag does that by itself.
// This comes before the press, since a new measurement ends the stroke that's under way.
fn leave_field() {
  if document.active_element?.as<HTMLInputElement>() is some(field) { field.blur() }
}

fn pen_for(id: Str, scene: Scene, width: F64) -> Pen? {
  canvas = try document.element("canvas#{id}").as<HTMLCanvasElement>()
  Pen(canvas, scene.frame, width, window.device_pixel_ratio)
}

// A drag that leaves the board goes on along its edge.
fn pointer_of(event: PointerEvent, scene: Scene) -> Pointer {
  across = (event.x / event.width).clamp(0.0, 1.0)
  down = (event.y / event.height).clamp(0.0, 1.0)
  Pointer {
    id: event.id,
    side: scene.side,
    at: scene.point_at(across, down),
    pixel: scene.frame.width() / event.width,
  }
}
