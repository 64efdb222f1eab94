// A handwriting of the page's own, since no two devices have the same fonts. Each line of
// alphabet.txt has a character, its width, and its strokes as an SVG path that sits on y = 0.
import ../rules/style { Pen }

type Step = command(Text) | point(x: F64, y: F64)
data Glyph { width: F64, steps: List<Step> }

const alphabet_source: Str = embed "alphabet.txt"
const alphabet = Map.of(alphabet_source.lines(), line => read_glyph(line))

fn read_glyph(line: Str) -> (Char, Glyph) {
  fields = line.words().list()
  steps = fields[2..].map(field => match field.cut(',') {
    (x, some(y)) => Step.point(number(x), number(y))
    (command, none) => Step.command(command)
  })

  (fields[0].char_list()[0], Glyph { width: number(fields[1]), steps })
}

fn number(text: Str) -> F64 { text.to_float() else panic("alphabet.txt has a bad number") }

// How a pen's letters lean, how unsteady they are, and how wide they're set.
data Hand { slant: F64 = 0.0, wobble: F64 = 0.0, stretch: F64 = 1.0 }

fn hand(pen: Pen) -> Hand {
  match pen {
    :ballpoint => Hand { slant: 0.06, wobble: 0.7 }
    :fountain => Hand { slant: 0.36, wobble: 0.25, stretch: 0.92 }
    :marker => Hand { slant: -0.04, wobble: 1.5, stretch: 1.12 }
    :pencil => Hand { slant: 0.16, wobble: 1.1, stretch: 0.84 }
    :lipstick => Hand { slant: 0.22, wobble: 1.2, stretch: 1.1 }
    :quill => Hand { slant: -0.26, wobble: 0.5, stretch: 0.95 }
    :typewriter | :cuttings => Hand {}
  }
}

pub const typewriter_pitch = 10.2
const cutting_margins = 7.0

pub fn word_width(word: Str, pen: Pen) -> F64 {
  if pen == :typewriter { return F64(word.char_count()) * typewriter_pitch }
  letters = word.char_list().sum(char => glyph_width(char)) * hand(pen).stretch
  if pen == :cuttings { letters + cutting_margins } else { letters }
}

pub fn space_width(pen: Pen) -> F64 {
  match pen {
    :typewriter => typewriter_pitch
    :cuttings => 3.0
    else => 7.5
  }
}

fn glyph_width(char: Char) -> F64 { alphabet.get(char)?.width else panic("{char} has no glyph") }

// A number from -1 to 1 that looks random, and is the same each time a note is drawn.
pub fn jitter(seed: F64) -> F64 {
  scattered = (seed * 12.9898).sin() * 43758.5453
  (scattered - scattered.floor()) * 2.0 - 1.0
}

// The path of one word, starting from a point on its baseline.
pub fn strokes(word: Str, pen: Pen, left: F64, baseline: F64, scale: F64) -> Text {
  Hand { slant, wobble, stretch } = hand(pen)
  var path = "", cursor = left
  for char in word.chars {
    glyph = alphabet.get(char) else panic("{char} has no glyph")
    lift = jitter(cursor + baseline) * wobble * 0.7
    lean = slant + jitter(cursor * 3.0) * wobble * 0.05
    height = scale * (1.0 + jitter(cursor * 7.0) * wobble * 0.05)
    for step in glyph.steps {
      path.add(match step {
        :command(name) => name
        :point(x, y) => "{(cursor + (x * stretch - y * lean) * scale).to_fixed(1)} {(baseline + lift + y * height).to_fixed(1)} "
      })
    }

    cursor += glyph.width * stretch * scale
  }

  path
}
