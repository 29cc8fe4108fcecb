// The printer's figure, as a person reads and enters it.
import ./setup { PrinterFigure }

pub fn percent(figure: PrinterFigure) -> Text {
  (F64(figure) / 10.0).to_fixed(1).without_trailing_zeros()
}

expect [900, 965, 1000, 1100].map(figure => percent(figure)) == ["90", "96.5", "100", "110"]
