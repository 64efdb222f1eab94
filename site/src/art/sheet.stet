// A note as it looks on the wall.
import ../rules/board { Note }
import ../rules/style { Pen }
import ../rules/wording
import ./handwriting { jitter, strokes }
import ./layout { Word, lay_out, sheet_height, sheet_width }
import ./paper { Stationery }

pub view Sheet(note: Note) {
  <svg
    class="sheet"
    viewBox="0 0 {sheet_width} {sheet_height}"
    role="img"
    aria-label={label_of(note)}
  >
    <SheetArt note={note}/>
  </svg>
}

// What a screen reader says in place of the drawing.
pub fn label_of(note: Note) -> Text {
  "{note.style.paper.label}, {note.style.pen.label}: {wording.write(note).text()}"
}

// The drawing alone, to go in a larger picture.
pub view SheetArt(note: Note) {
  <rect x="4" y="5" width="299" height="259" rx="10" fill="#3a2208" opacity="0.22"/>
  <Stationery paper={note.style.paper}/>
  <Writing words={lay_out(wording.write(note), note.style.pen)} pen={note.style.pen}/>
}

pub view Writing(words: [Word], pen: Pen) {
  (color, width) = ink(pen)

  <g class="ink ink-{pen.name}" stroke={color} stroke-width={width}>
    match pen {
      :typewriter => for index, word in words key index { <TypedWord word={word}/> }
      :cuttings => for index, word in words key index { <Cutting word={word} index={index}/> }
      else => <Handwriting words={words} pen={pen}/>
    }
  </g>
}

// The color and the width of a pen's line. The last two pens set type, which the style sheet
// colors.
table ink(pen: Pen) -> (Literal, F64) {
  :ballpoint               => ("#23449e", 1.6)
  :fountain                => ("#5b2a86", 1.0)
  :marker                  => ("#1d1a1a", 2.9)
  :pencil                  => ("#45484d", 1.4)
  :lipstick                => ("#bd1238", 2.8)
  :quill                   => ("#14603f", 1.1)
  :typewriter or :cuttings => ("none", 0.0)
}

// The style sheet shifts the second path a little, which gives a nib its thick and thin strokes.
view Handwriting(words: [Word], pen: Pen) {
  live path = words.map(word => strokes(word.text, pen, word.x, word.y, word.scale)).join("")

  <path d={@path}/>
  if pen is :fountain | :quill | :lipstick {
    <path class="second" d={@path}/>
  }
}

view TypedWord(word: Word) {
  <text
    x={word.x}
    y={word.y + jitter(word.x) * 0.5}
    font-size={17.0 * word.scale}
    textLength={word.width}
    opacity={0.88 + jitter(word.x + word.y) * 0.12}
  >
    {word.text}
  </text>
}

view Cutting(word: Word, index: Int) {
  <g
    class="clipping-{index * 3 % 5}"
    transform="translate({word.x} {word.y}) rotate({jitter(word.x + word.y) * 3.0}) scale({word.scale})"
  >
    <rect y="-18" width={word.width / word.scale} height="24"/>
    <text
      x="3"
      font-size="17"
      textLength={word.width / word.scale - 6.0}
      lengthAdjust="spacingAndGlyphs"
    >
      {word.text}
    </text>
  </g>
}
