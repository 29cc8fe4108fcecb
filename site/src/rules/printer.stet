// The printer's figure, as a person reads and enters it.
import ./setup { PrinterFigure }
import ./typed

pub fn percent(figure: PrinterFigure) -> Text {
  (F64(figure) / 10.0).to_fixed(1).without_trailing_zeros()
}

pub fn parse(text: Str) -> PrinterFigure? {
  number = typed.number(text, "%") catch _ { return none }
  nearest(number)
}

fn nearest(entered: F64) -> PrinterFigure? {
  claim (result is not none) == (90.0 <= entered <= 110.0)
  claim if result is some(figure) { (F64(figure) / 10.0 - entered).abs() <= 0.05 + 1e-9 }

  if not (90.0 <= entered <= 110.0) { return none }
  PrinterFigure.of(try (entered * 10.0).round().to_int())
}

expect parse("104%") == 1040 and parse(" 96,5 % ") == 965
expect ["89.96", "110.04", "%", "%97", "97%%", "9 7", "-97", "NaN"].all(text => parse(text) is none)
expect [900, 965, 1000, 1100].map(figure => percent(figure)) == ["90", "96.5", "100", "110"]

test "each figure reads back as it's shown, and what's finer goes to the nearest tenth" {
  for figure in 900..=1100 { expect parse(percent(figure)) == figure }
  for figure in 900..1100 {
    expect parse("{figure / 10}.{figure % 10}49") == figure
    expect parse("{figure / 10}.{figure % 10}5") == figure + 1
  }
}
