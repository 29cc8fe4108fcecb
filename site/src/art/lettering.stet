// Writes a short message in strokes, as it's to look in the mirror.
import ../rules/geometry { Point }
import ../rules/stroke { Ink, Stroke }
import ./alphabet { glyph }
import ./curves

// Each letter has a cell of this size, in the alphabet's units.
const cell = Point(5.7, 8.6)
const middle_of_letter = Point(2.0, 3.0)

// The lines are scaled to fill this much of the mirror.
const room = Point(74.0, 80.0)
const inks = [Ink.pink, Ink.blue, Ink.green, Ink.purple, Ink.orange]

pub fn unwritable(message: Str) -> Char? {
  for letter in message.upper_ascii().chars {
    if letter != ' ' and glyph(letter) is none { return letter }
  }

  none
}

pub fn written(message: Str) -> List<Stroke> {
  rows = wrapped(message.upper_ascii())
  columns = rows.map(row => row.char_count()).max() else return []
  scale = min(room.x / (F64(columns) * cell.x), room.y / (F64(rows.size) * cell.y))
  var strokes = List<Stroke>()
  for i, row in rows {
    drop = centered(i, rows.size) * cell.y
    for line in lines_of(row) {
      points = line.map(point => (point + Point(0.0, drop)) * scale - Point(0.0, 48.0))
      strokes.push(Stroke(:mirror, points, inks[i % inks.size], scale.clamp(0.5, 20.0)))
    }
  }

  strokes
}

// The lines of a row's letters, centered on the origin.
fn lines_of(row: Str) -> List<List<Point>> {
  var lines = List<List<Point>>(), column = 0
  for letter in row.chars {
    shift = Point(centered(column, row.char_count()) * cell.x, 0.0) - middle_of_letter
    column += 1
    for line in curves.lines(glyph(letter) else continue) {
      lines.push(line.map(point => point + shift))
    }
  }

  lines
}

fn centered(position: Int, count: Int) -> F64 { F64(position) - F64(count - 1) / 2.0 }

// Breaks between words, into a block that's roughly square.
fn wrapped(message: Str) -> List<Text> {
  words = message.split(' ').list().filter(word => not word.is_empty())
  longest = words.map(word => word.char_count()).max() else return []
  columns = max(longest, (F64(message.char_count()) * 2.0).sqrt().ceil().to_int_clamped())
  var rows = List<Text>()
  for word in words {
    if rows.last() is some(row) and row.char_count() + 1 + word.char_count() <= columns {
      rows[rows.size - 1].add(" {word}")
    } else {
      rows.push(word)
    }
  }

  rows
}
