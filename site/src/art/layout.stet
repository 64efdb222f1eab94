// Places a letter's words on a sheet of paper.
import ../rules/style { Pen }
import ../rules/wording { Letter }
import ./handwriting { space_width, word_width }

pub const sheet_width = 300.0
pub const sheet_height = 260.0
pub const margin = 28.0
pub const first_baseline = 66.0
pub const line_height = 27.0

const line_width = sheet_width - 2.0 * margin
const body_lines = 5

// `x` and `y` are the left end of the word's baseline.
pub data Word { text: Text, x: F64, y: F64, width: F64, scale: F64 }

// A long note is written smaller, as it would be by hand.
pub fn lay_out(letter: Letter, pen: Pen) -> List<Word> {
  var scale = 1.12
  while not fits(letter, pen, scale) { scale *= 0.96 }

  sign_off_x = sheet_width - margin - text_width(letter.sign_off, pen) * scale * 0.85
  var words = place(letter.greeting, pen, margin, first_baseline, scale)
  for index, line in wrap(letter.body, pen, scale) {
    words.append(place(line, pen, margin, baseline(index + 1), scale))
  }

  words + place(letter.sign_off, pen, sign_off_x, baseline(body_lines + 1), scale * 0.85)
}

fn baseline(line: Int) -> F64 { first_baseline + F64(line) * line_height }

fn fits(letter: Letter, pen: Pen, scale: F64) -> Bool {
  wrap(letter.body, pen, scale).size <= body_lines
    and [letter.greeting, letter.sign_off].all(line => text_width(line, pen) * scale <= line_width)
}

fn wrap(text: Str, pen: Pen, scale: F64) -> List<Text> {
  var lines = List<Text>(), line = ""
  for word in text.words() {
    longer = if line.is_empty() { "{word}" } else { "{line} {word}" }
    if text_width(longer, pen) * scale <= line_width {
      line = longer
    } else {
      lines.push(line)
      line = word
    }
  }

  lines + [line]
}

pub fn text_width(line: Str, pen: Pen) -> F64 {
  line.words().list().sum(word => word_width(word, pen) + space_width(pen)) - space_width(pen)
}

pub fn place(line: Str, pen: Pen, left: F64, y: F64, scale: F64) -> List<Word> {
  var words = List<Word>(), x = left
  for text in line.words() {
    width = word_width(text, pen) * scale
    words.push(Word { text, x, y, width, scale })
    x += width + space_width(pen) * scale
  }

  words
}
