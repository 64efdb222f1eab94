test "no two characters are written alike, and none is left out of a word" {
  pen = Pen.all[each(0..8)]
  var paths = Set.of([strokes("oh", pen, 0.0, 0.0, 1.0)])
  for char, _ in alphabet { paths.add(strokes("oh{char}", pen, 0.0, 0.0, 1.0)) }
  expect paths.size == alphabet.size + 1
}

test "each pen that's held in the hand has a hand of its own" {
  pens = Pen.all.filter(pen => pen is not :typewriter | :cuttings)
  expect Set.of(pens.map(pen => strokes("kettle", pen, 0.0, 0.0, 1.0))).size == 6
}
