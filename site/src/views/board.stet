// One of the two views, to look at and to draw on.
import browser
import ../paint/pen { Pen }
import ../paint/picture { paint_picture }
import ../paint/scene { Scene }
import ../state/studio

pub view Board(scene: Scene, label: Str) {
  var width = 0.0

  fn watch_width(element: HTMLElement) {
    ResizeObserver(_ => @width = element.get_bounding_client_rect().width).observe(element)
  }

  task show_picture {
    restart on @width, scene, studio.book.drawing

    await next_draw()
    canvas = document.element("canvas#{scene.side.name}").as<HTMLCanvasElement>() else return
    pen = Pen(canvas, scene.frame, @width, window.device_pixel_ratio) else return
    paint_picture(pen, scene, studio.book.drawing.pairs)
  }

  <div class="board {scene.side.name}" on.mount={watch_width(element)}>
    <canvas id={scene.side.name} role="img" aria-label={label}></canvas>
  </div>
}
