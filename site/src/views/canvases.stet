// The canvases that show one of the two views. There are several, one over another, so that a move
// repaints little.
import browser
import ../paint/light
import ../paint/pen { Pen }
import ../paint/photos
import ../paint/picture { Layer, Scenery, paint_picture, paint_strokes, paint_unsettled }
import ../paint/scene { Scene }
import ../rules/photo { Photo }
import ../rules/tracing { Pair }
import ../state/saving
import ../state/studio
import ./keys { keyboard_id }

// `width` is in CSS pixels, and `movable` is a photo to show Move's handles on.
pub view Canvases(scene: Scene, width: F64, label: Str, movable: Photo?) {
  live scenery = Layer { scenery: Scenery { unit: saving.unit } }
  live bottom = if studio.is_holding_photo {
    @scenery
  } else {
    Layer { ..@scenery, photo: studio.shown_photo, pairs: studio.shown.pairs }
  }

  live title = if studio.shown_photo is none { "{label}" } else { "{label}, showing a photo" }

  <Painted
    scene={scene}
    width={width}
    layer={@bottom}
    id={scene.side.name}
    role="img"
    aria-label="{@title}, with {studio.shown.pairs.size.with_noun("stroke", "strokes")}"
  />
  if studio.is_holding_photo {
    <PhotoDrag scene={scene} width={width}/>
  } else {
    <SettledDraft scene={scene} width={width}/>
  }
  <AtPointer scene={scene} width={width} movable={movable}/>
}

view Painted(scene: Scene, width: F64, layer: Layer, density: F64? = none, ...canvas) {
  var canvas: HTMLCanvasElement? = none

  task show {
    restart on width, scene, layer

    await next_draw()
    pen = pen_for(@canvas, scene, width, density: density) else return
    paint_picture(pen, scene, layer)
  }

  <canvas on.mount={@canvas = element} ...></canvas>
}

// The photo that's being dragged, and the strokes that lie over it. Smearing every dot of the
// screen would hold the drag up, so the photo is coarser until that's over.
view PhotoDrag(scene: Scene, width: F64) {
  live strokes = Layer { pairs: saving.book.drawing.pairs }

  <Painted
    scene={scene}
    width={width}
    layer={Layer { photo: studio.shown_photo }}
    density={if scene.side == :mirror { 1.0 } else { 0.5 }}
    id="held-{scene.side.name}"
    class="overlay"
    aria-hidden="true"
  />
  <Painted
    scene={scene}
    width={width}
    layer={@strokes}
    id="strokes-{scene.side.name}"
    class="overlay"
    aria-hidden="true"
  />
}

// A canvas's pen, with what it has painted since the canvas was wiped.
data Progress { pen: Pen, scene: Scene, width: F64, pairs: List<Frozen<Pair>> = [] }

// The part of the stroke that's under way which further moves only add to.
view SettledDraft(scene: Scene, width: F64) {
  var canvas: HTMLCanvasElement? = none
  var progress: Progress? = none
  live settled = studio.draft.settled()

  task show {
    restart on width, scene, @settled

    await next_draw()
    is_current = @progress is some(it)
      and it.scene == scene
      and it.width == width
      and @settled.starts_with(it.pairs)
    if not is_current {
      @progress = pen_for(@canvas, scene, width).map(pen => Progress { pen, scene, width })
    }

    if edit @progress is some(progress) {
      paint_strokes(progress.pen, scene, @settled[progress.pairs.size..])
      progress.pairs = @settled
    }
  }

  <canvas
    id="settled-{scene.side.name}"
    class="overlay"
    aria-hidden="true"
    on.mount={@canvas = element}
  ></canvas>
}

// The rest of that stroke, and whatever else follows the pointer.
view AtPointer(scene: Scene, width: F64, movable: Photo?) {
  var canvas: HTMLCanvasElement? = none

  task show {
    restart on width, scene, studio.draft, studio.pointer, studio.brush, movable

    await next_draw()
    pen = pen_for(@canvas, scene, width) else return
    paint_unsettled(pen, scene, studio.draft)
    if movable is some(photo) { photos.paint_handles(pen, photo) }
    if studio.is_moving { return }
    pointer = studio.pointer else return
    if pointer.id == keyboard_id and pointer.side == scene.side {
      light.paint_crosshair(pen, pointer.at)
    }

    ray = light.ray_through(scene.camera, pointer.side, pointer.at) else return
    light.paint_ray(pen, scene, ray, studio.brush.thickness.width)
  }

  <canvas
    id="overlay-{scene.side.name}"
    class="overlay"
    aria-hidden="true"
    on.mount={@canvas = element}
  ></canvas>
}

fn pen_for(canvas: HTMLCanvasElement?, scene: Scene, width: F64, density: F64? = none) -> Pen? {
  Pen(try canvas, scene.frame, width, density else window.device_pixel_ratio)
}
