import ./scribbles { labelled, line, repaired, wild_strokes }

test "a hand comes out of its link as it went in" (
  paint: Paint,
  first: Stroke,
  others: List<Stroke>,
) {
  strokes =
    (others.first_items(5).list() + [first]).map(it => Stroke.through(it.points().first_items(10)))
  gift = Gift { name: each("", "Dr. Zoë 🖐"), paint, strokes }
  expect unpack(pack(gift) else "") == gift
}

test "a link opens with its size in front, or with none" {
  expect unpack(each("18-blue.416c.000ak0ci", "blue.416c.000ak0ci"))
    == Gift { name: "Al", paint: :blue, strokes: [line([(0.0, 10.0), (720.0, 450.0)])] }
}

test "a link that's cut short, off the board or garbled is refused" {
  code = each(
    "",
    "blue.416c",
    "blue.416c.",
    "blue.416c.000ak0c",
    "blue.416c.k100",
    "tan.41.0000",
    "red.4.0000",
    "red.41.éé",
    "red.41.thumb_0000",
    "red.41._0000",
    "red.41.finger_",
    "red.41.finger_palm_0000",
    "red.41.palm_0000.palm_0a0a",
  )
  expect unpack(code) is none
}

test "a hand with too many strokes or too much ink gets no link" {
  (dot, diagonal) = (line([(1.0, 1.0)]), line([(0.0, 0.0), (600.0, 450.0)]))
  expect pack(Gift { name: "", paint: :red, strokes: [dot].repeat(200) }) is not none
  expect pack(Gift { name: "", paint: :red, strokes: [dot].repeat(201) }) is none
  expect pack(Gift { name: "", paint: :red, strokes: [diagonal].repeat(80) }) is not none
  expect pack(Gift { name: "", paint: :red, strokes: [diagonal].repeat(81) }) is none
}

test "a link opens only if all of it is there" (seed: u32, paint: Paint) {
  code = pack(Gift { name: each("", "Al"), paint, strokes: wild_strokes(seed) }) else ""
  for size in 0..=code.size {
    expect (unpack(code.first_bytes(size)) is not none) == (size == code.size)
  }
}

test "each label comes out of a link on its own stroke, unless the link is cut short" (
  labels: [Label?; 4],
) {
  strokes = List.filled_by(4, i => labelled(line([(F64(i), 9.0), (700.0, 400.0)]), labels[i]))
  gift = Gift { name: "Al", paint: :red, strokes }
  code = pack(gift) else {
    expect labels.count(label => label == some(:palm)) > 1
    return
  }

  expect unpack(code) == gift
  for size in 0..code.size { expect unpack(code.first_bytes(size)) is none }
}

test "a hand fits in a link, however it's been repaired" (seed: u32) {
  gift = Gift { name: "", paint: :red, strokes: repaired(wild_strokes(seed), seed) }
  expect unpack(pack(gift) else "") == gift
}
