import ../rules/drawing { Drawing, Picture }
import ../rules/fitting { fitted }
import ../rules/setup { Setup }

test "each sample lands on an A4 sheet round a drink can" {
  for sample in Sample.all {
    expect Drawing(Setup {}, Picture { strokes: sample.strokes() }).flags().is_clear()
  }
}

test "each sample can be fitted to any table" (setup: Setup, sample: Sample) {
  set_time_limit(120s)
  expect fitted(setup, Picture { strokes: sample.strokes() })?.pairs.size == sample.strokes().size
}
