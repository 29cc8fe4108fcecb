// The pictures that someone can start from.
import ../art/samples { Sample }
import ../rules/stroke { Stroke }
import ../state/studio

pub view Starters() {
  <div class="starters" role="group" aria-label="Start over with">
    <span class="muted">"Start over with"</span>
    for sample in Sample.all {
      <button on.click={studio.start_with(sample.strokes())}>
        <Thumbnail strokes={sample.strokes()}/>
        {sample.label}
      </button>
    }
  </div>
}

view Thumbnail(strokes: [Stroke]) {
  <svg viewBox="-45 -93 90 90" aria-hidden="true">
    for i, stroke in strokes key i {
      <polyline
        points={stroke.path.map(((x, y)) => "{x},{y}").join(" ")}
        stroke={stroke.ink.color}
        stroke-width={stroke.width}
        fill={if stroke.is_filled { stroke.ink.color } else { "none" }}
      />
    }
  </svg>
}
