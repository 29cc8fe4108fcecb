// The pictures that someone can start from.
import icons { Icon }
import widgets/dialog
import ../art/lettering
import ../art/samples { Sample }
import ../rules/stroke { Stroke }
import ../state/studio

pub view Starters() {
  var is_writing = false

  <div class="starters" role="group" aria-label="Start over with">
    <span class="muted">"Start over with"</span>
    for sample in Sample.all {
      <button on.click={studio.start_with(sample.strokes())}>
        <Thumbnail strokes={sample.strokes()}/>
        {sample.label}
      </button>
    }
    <button on.click={@is_writing = true}><Icon name={icons.mail}/>"A secret message…"</button>
  </div>
  if @is_writing { <MessageDialog on.close={@is_writing = false}/> }
}

view Thumbnail(strokes: [Stroke]) {
  <svg viewBox="-45 -93 90 90" aria-hidden="true">
    for i, stroke in strokes key i {
      <polyline
        points={stroke.path.map(((x, y)) => "{x},{y}").join(" ")}
        stroke={stroke.ink.color}
        stroke-width={stroke.width}
        fill={if stroke.is_filled { stroke.ink.color } else { "none" }}
      />
    }
  </svg>
}

view MessageDialog(on.close) {
  var message = ""
  live stranger = lettering.unwritable(@message)
  live strokes = lettering.written(@message)

  fn write() {
    studio.start_with(@strokes)
    on.close()
  }

  <dialog.Dialog aria-label="A secret message" on.close={on.close()}>
    <form on.submit={write()}>
      <h2>"A secret message"</h2>
      <label>
        "Your message"
        <input
          value={edit @message}
          maxlength="40"
          placeholder="Look in the oven"
          autocomplete="off"
          autofocus
        />
      </label>
      <small class="muted" aria-live="polite">
        if @stranger is some(letter) {
          <strong class="danger">
            "There's no “{letter}” here. Use A to Z, digits and ! ? . , ' - + ="
          </strong>
        } else {
          "A name, a greeting or a treasure hunt clue. Type * for a heart."
        }
      </small>
      <div class="proof"><Thumbnail strokes={@strokes}/></div>
      <footer>
        <button type="button" on.click={on.close()}>"Cancel"</button>
        <button class="primary" disabled={@strokes.is_empty() or @stranger is not none}>
          "Put it in the can"
        </button>
      </footer>
    </form>
  </dialog.Dialog>
}
