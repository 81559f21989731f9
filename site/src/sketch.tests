import json

test "a stroke ignores trembles, and stays on the board" {
  stroke = Stroke.through([Point(10.4, 10.6), Point(11.0, 12.0), Point(-50.0, 900.0)])
  expect stroke.points() == [Point(10.0, 11.0), Point(0.0, 450.0)]
}

test "a saved stroke is refused if it's empty or off the board" {
  expect json.try_decode<Stroke>(`{"dots":[{"x":720,"y":0}]}`) is not none
  expect json.try_decode<Stroke>(`{"dots":[{"x":721,"y":0}]}`) is none
  expect json.try_decode<Stroke>(`{"dots":[]}`) is none
}

test "a stroke is saved as it always was, unless it has a label" {
  plain = Stroke.start(Point(1.0, 2.0))
  expect json.encode(plain) == `{"dots":[{"x":1,"y":2}]}`
  marked = Stroke { ..plain, label: Label.all[each(0..3)] }
  expect json.try_decode<Stroke>(json.encode(marked)) == marked
}
