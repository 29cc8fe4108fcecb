// The panel where the can and the viewer are measured.
import ../rules/measures { Measure, Refusal, Unit }
import ../rules/setup { Paper, Setup }
import ../state/saving
import ../state/studio
import ./side_view { SideView }

pub view Measuring() {
  <aside aria-label="Measurements">
    <div>
      <h2>"Your table"</h2>
      <SideView setup={studio.measured} unit={saving.unit}/>
    </div>
    <div class="fields">
      for measure in Measure.all { <LengthField measure={measure}/> }
      <Choices/>
    </div>
  </aside>
}

view Choices() {
  <div class="choices">
    <label>
      "Paper"
      <select
        value={studio.measured.paper}
        on.change={studio.measure(Setup { ..studio.measured, paper: value })}
      >
        for paper in Paper.all { <option value={paper.name}>{paper.label}</option> }
      </select>
    </label>
    <label>
      "Units"
      <select value={saving.unit} on.change={saving.use_unit(value)}>
        for unit in Unit.all { <option value={unit.name}>{unit.label}</option> }
      </select>
    </label>
  </div>
}

table hint(measure: Measure) -> Str {
  :can_width    => "Straight across, not around"
  :eye_height   => "Above the tabletop"
  :eye_distance => "Along the table, to the can's middle"
  :can_height   => "To the top of the shiny part"
}

view LengthField(measure: Measure) {
  var refusal: Refusal? = none
  live length = measure.length_in(studio.measured)

  fn enter(millimeters: F64) {
    next = measure.changed(studio.measured, millimeters)
    @refusal = if next is none { :out_of_range } else { none }
    studio.measure(next else return)
  }

  fn enter_text(text: Str) {
    enter(saving.unit.parse(text)) catch refusal { @refusal = refusal }
  }

  <div class="length">
    <label for="field-{measure.name}">{measure.label}</label>
    <span class="input">
      <input
        id="field-{measure.name}"
        inputmode="decimal"
        autocomplete="off"
        aria-describedby="hint-{measure.name}"
        value={saving.unit.number(@length)}
        on.change={enter_text(value)}
      />
      {saving.unit.symbol}
    </span>
    <input
      type="range"
      aria-label="{measure.label} slider"
      aria-valuetext={saving.unit.show(@length)}
      min={measure.low}
      max={measure.high}
      step={measure.step}
      value={@length}
      on.input={enter(value)}
    />
    <small id="hint-{measure.name}" class.refused={@refusal is not none} aria-live="polite">
      match @refusal {
        none => "{hint(measure)}"
        some(:out_of_range) => "Not changed. Use {measure.range(saving.unit)}."
        some(:not_a_number) => "Not changed. Type a number, with a decimal point if needed."
      }
    </small>
  </div>
}
