// The last look before printing, and the sheet that's printed.
import browser
import icons { Icon }
import widgets/dialog
import ../paint/marks
import ../paint/pen { Pen }
import ../paint/picture { paint_printout }
import ../paint/scene { Scene }
import ../rules/geometry { Rect }
import ../rules/printer
import ../rules/setup { PrinterFigure, Setup }
import ../state/saving
import ../state/studio
import ./verdict { Verdict }

// This is how large a CSS pixel is on paper.
const millimeters_per_pixel = 25.4 / 96.0

// Chromium rounds a printed canvas's scale down to a sixty-fourth, which can shrink the sheet by a
// few percent. A canvas that's a whole number of pixels, with two dots to each, is left exact.
const dots_per_pixel = 2.0

fn pixels_in(millimeters: F64) -> F64 { (millimeters / millimeters_per_pixel).ceil() }

// The page's own margin, as the style sheet has it.
const page_margin = 5.0

// The area comes out at true size once the canvas has been resized by `scale`.
fn paint(canvas: HTMLCanvasElement, area: Rect, scale: F64 = 1.0) {
  (width, height) = (pixels_in(area.width() / scale), pixels_in(area.height() / scale))
  frame = Rect {
    ..area,
    right: area.left + width * millimeters_per_pixel * scale,
    bottom: area.top + height * millimeters_per_pixel * scale,
  }

  pen = Pen(canvas, frame, width, dots_per_pixel) else return
  scene = Scene(:paper, studio.camera, frame)
  paint_printout(pen, scene, studio.shown_photo, saving.book.drawing.pairs, saving.unit)
}

// This is all that a printer gets, however printing was started.
pub view Printout() {
  area = studio.measured.sent_area()

  <canvas
    id="printout"
    class="paper-{studio.measured.paper.name}"
    role="img"
    aria-label="The printed sheet"
    style.width="{pixels_in(area.width())}px"
    style.height="{pixels_in(area.height())}px"
    style.margin-top="{area.top - page_margin}mm"
    on.mount={paint_when_printing(element)}
  ></canvas>
}

fn paint_when_printing(canvas: HTMLCanvasElement) {
  window.on_beforeprint(
    _ => paint(canvas, studio.measured.printable(), studio.measured.printer_scale())
  )
}

pub view PrintDialog(on.close) {
  <dialog.Dialog class="print-dialog" aria-label="Before you print" on.close={on.close()}>
    // Otherwise the focus would start in the field, and bring up a phone's keyboard.
    <h2 tabindex="-1" autofocus>"Before you print"</h2>
    <Verdict/>
    <div class="halves">
      <Preview/>
      <Steps/>
    </div>
    <footer>
      <button on.click={on.close()}>"Back to drawing"</button>
      <button class="primary" disabled={studio.is_photo_opening} on.click={Window.print()}>
        <Icon name={icons.printer}/>
        if studio.is_flagged { "Print without the flagged parts" } else { "Print" }
      </button>
    </footer>
  </dialog.Dialog>
}

view Preview() {
  task show_sheet {
    restart on saving.book.drawing, studio.shown_photo, saving.unit

    await next_draw()
    canvas = document.element("canvas#preview").as<HTMLCanvasElement>() else return
    paint(canvas, studio.measured.sheet())
  }

  <canvas id="preview" role="img" aria-label="The sheet as it will be printed"></canvas>
}

view Steps() {
  <ol>
    <li>
      "Print on {studio.measured.paper.label}, in landscape, at "
      <strong>"100% or “Actual size”"</strong> "."
    </li>
    <li>"Hold a real ruler to the printed one. They should match." <PrinterField/></li>
    <li>
      "Stand a can that's {saving.unit.show(studio.measured.can_width)} wide on the circle. If it's dull, ribbed or painted, wrap it in mirror film, or the smooth silver inside of a snack bag."
    </li>
    <li>"{marks.viewpoint(studio.measured, saving.unit)} It helps to close one eye."</li>
  </ol>
}

// What's being typed, and the figure to go back to if that can't be used.
data Entry { text: Text, before: PrinterFigure }

view PrinterField() {
  var entry: Entry? = none
  var is_refused = false

  // A figure can bring on flags, which have to show before Print is pressed. So it counts as it's
  // typed, and not only once the field is left.
  fn try_out(text: Str) {
    before = @entry?.before else studio.measured.prints_at
    @entry = Entry { text, before }
    figure = printer.parse(text) else before
    if figure != studio.measured.prints_at {
      studio.measure(Setup { ..studio.measured, prints_at: figure })
    }
  }

  fn enter(text: Str) {
    try_out(text)
    @is_refused = printer.parse(text) is none
    @entry = none
  }

  <div class="figure">
    <label for="field-printer">"My printer prints at"</label>
    <span class="input">
      <input
        id="field-printer"
        inputmode="decimal"
        autocomplete="off"
        aria-describedby="hint-printer"
        value={@entry?.text else printer.percent(studio.measured.prints_at)}
        on.input={try_out(value)}
        on.change={enter(value)}
        on.blur={@entry = none}
      />
      "%"
    </span>
    <small id="hint-printer" class.refused={@is_refused} aria-live="polite">
      if @is_refused {
        "Not changed. Use 90 to 110%."
      } else {
        "If an uncorrected 10 cm ruler came out as 9.7 cm, enter 97."
      }
    </small>
  </div>
}
