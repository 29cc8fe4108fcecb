// The pictures that someone can start from.
import browser
import icons { Icon }
import widgets/dialog
import ../art/lettering
import ../art/samples { Sample }
import ../paint/pen { Pen }
import ../paint/photos
import ../rules/drawing { Picture }
import ../rules/fitting { seen_in_can }
import ../rules/geometry { Point, Rect }
import ../rules/photo { Photo }
import ../rules/stroke { Stroke }
import ../state/album
import ../state/studio

// Every sample and message is inside this part of the mirror.
const usual_frame = Rect { left: -45.0, top: -93.0, right: 45.0, bottom: -3.0 }

pub view Starters() {
  var is_writing = false

  <div class="starters" role="group" aria-label="Start over with">
    <span class="muted">"Start over with"</span>
    for sample in Sample.all {
      <button on.click={studio.start_with(sample.strokes())}>
        <Thumbnail strokes={sample.strokes()}/>
        {sample.label}
      </button>
    }
    <button on.click={@is_writing = true}><Icon name={icons.mail}/>"A secret message…"</button>
    if not studio.aside.is_blank() { <BringBack/> }
  </div>
  if @is_writing { <MessageDialog on.close={@is_writing = false}/> }
}

view BringBack() {
  var camera = studio.camera
  live picture = seen_in_can(@camera, studio.aside)
  live frame = frame_around(@picture)

  // Reflecting a long scribble at each step of a slider would hold the slider up.
  task catch_up {
    restart on studio.camera

    await sleep(300ms)
    @camera = studio.camera
  }

  <button class="bring-back" on.click={studio.bring_back()}>
    <span class="layers">
      if @picture.photo is some(photo) { <SmallPhoto photo={photo} frame={@frame}/> }
      <Thumbnail strokes={@picture.strokes} frame={@frame}/>
    </span>
    "Bring back my picture"
  </button>
}

fn frame_around(picture: Picture) -> Rect {
  points = picture.lines().flat_map(line => line)
  (Rect.around(points) else return usual_frame).grown(10.0)
}

// This is how many pixels long the small photo is painted, which is enough for the finest screen.
const small_length = 128.0

view SmallPhoto(photo: Photo, frame: Rect) {
  task show_photo {
    restart on photo, frame, album.bitmaps

    await next_draw()
    canvas = document.element("canvas#small-photo").as<HTMLCanvasElement>() else return
    width = small_length * min(frame.width() / frame.height(), 1.0)
    pen = Pen(canvas, frame, width, 1.0) else return
    if album.bitmaps.get(photo.image.id) is some(bitmap) { photos.paint_flat(pen, photo, bitmap) }
  }

  <canvas id="small-photo" aria-hidden="true"></canvas>
}

// A polyline needs two points even to be a dot, so the first is given twice.
fn points_of(stroke: Stroke) -> Text {
  (stroke.path[..min(stroke.path.size, 1)] + stroke.path).map(((x, y)) => "{x},{y}").join(" ")
}

view Thumbnail(strokes: [Stroke], frame: Rect = usual_frame) {
  <svg viewBox="{frame.left} {frame.top} {frame.width()} {frame.height()}" aria-hidden="true">
    for i, stroke in strokes key i {
      <polyline
        points={points_of(stroke)}
        stroke={stroke.ink.color}
        stroke-width={stroke.width}
        fill={if stroke.is_filled { stroke.ink.color } else { "none" }}
      />
    }
  </svg>
}

view MessageDialog(on.close) {
  var message = ""
  live stranger = lettering.unwritable(@message)
  live strokes = lettering.written(@message)

  fn write() {
    studio.start_with(@strokes)
    on.close()
  }

  <dialog.Dialog aria-label="A secret message" on.close={on.close()}>
    <form on.submit={write()}>
      <h2>"A secret message"</h2>
      <label>
        "Your message"
        <input
          value={edit @message}
          maxlength="40"
          placeholder="Look in the oven"
          autocomplete="off"
          autofocus
        />
      </label>
      <small class="muted" aria-live="polite">
        if @stranger is some(letter) {
          <strong class="danger">
            "There's no “{letter}” here. Use A to Z, digits and ! ? . , ' - + ="
          </strong>
        } else {
          "A name, a greeting or a treasure hunt clue. Type * for a heart."
        }
      </small>
      <div class="proof"><Thumbnail strokes={@strokes}/></div>
      <footer>
        <button type="button" on.click={on.close()}>"Cancel"</button>
        <button class="primary" disabled={@strokes.is_empty() or @stranger is not none}>
          "Put it in the can"
        </button>
      </footer>
    </form>
  </dialog.Dialog>
}
