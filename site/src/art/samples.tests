import ../rules/drawing { Drawing }
import ../rules/setup { Setup }

test "each sample lands on an A4 sheet round a drink can" {
  for sample in Sample.all {
    expect Drawing(Setup {}, sample.strokes()).flags().is_clear()
  }
}
