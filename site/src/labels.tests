import ./scribbles { blob, labelled, leg, line }

test "a tap has to be within 14 of the ink, and the inside of a loop isn't ink" {
  strokes = [blob(), line([(100.0, 0.0), (100.0, 400.0)])]
  expect stroke_at(strokes, each(Point(114.0, 200.0), Point(100.0, 414.0))) == 1
  expect stroke_at(strokes, each(Point(115.0, 200.0), Point(360.0, 200.0))) is none
  expect stroke_at([], Point(0.0, 0.0)) is none
}

test "a tap takes the nearest stroke, or the latest in a tie" {
  strokes = [leg(330.0, 100.0), leg(340.0, 100.0)]
  expect [334.0, 335.0, 336.0].map(x => stroke_at(strokes, Point(x, 300.0))) == [0, 1, 1]
}

test "rounding doesn't break a tie where two lines cross" (a: (u8, u8), b: (u8, u8)) {
  tap = Point(255.0, 130.0)
  strokes = [a, b].map(((x, y)) => {
    way = Point(F64(x % 37) + 3.0, F64(y % 29))
    Stroke.through([tap - way * 3.0, tap + way * 7.0])
  })

  expect stroke_at(strokes, tap) == 1
}

test "only a new palm takes another stroke's label away" {
  strokes = [labelled(blob(), :palm), labelled(leg(330.0, 99.0), :finger), leg(390.0, 99.0)]
  expect relabelled(strokes, 2, :palm).map(it => it.label) == [none, :finger, :palm]
  expect relabelled(strokes, 2, :finger).map(it => it.label) == [:palm, :finger, :finger]
  expect relabelled(strokes, 1, none).map(it => it.label) == [:palm, none, none]
  expect relabelled(strokes, 0, :palm) == strokes
}
