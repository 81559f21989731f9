import ./crawler { Crawler }
import ./scribbles { blob, crooked_strokes, hand_of, labelled, leg, line, ring, wild_strokes }

fn grip_at(strokes: [Stroke], x: F64, y: F64) -> Grip? {
  Grip.at(Point(x, y), strokes, hand_of(strokes).palm)
}

test "the palm is taken by its ink or its inside, and takes everything" {
  strokes = [leg(330.0, 100.0), blob()]
  expect grip_at(strokes, each(360.0, 420.0, 434.0), 200.0) == some(:everything)
  expect grip_at(strokes, 435.0, 200.0) is none
}

test "ink within 14 comes before the inside of the palm" {
  strokes = [blob(), line([(360.0, 190.0), (360.0, 210.0)])]
  expect grip_at(strokes, 374.0, 200.0) == some(:alone(1))
  expect grip_at(strokes, 375.0, 200.0) == some(:everything)
}

test "only the palm has an inside, and its label says which that is" {
  balloon = ring(150.0, 200.0, 40.0)
  expect grip_at([blob(), balloon], 150.0, 200.0) is none
  strokes = [blob(), labelled(balloon, :palm)]
  expect grip_at(strokes, 150.0, 200.0) == some(:everything)
  expect grip_at(strokes, 360.0, 200.0) is none
  expect grip_at(strokes, 420.0, 200.0) == some(:alone(0))
}

test "a stroke stops at an edge with its shape and its label, and slides along it" {
  strokes = [blob(), labelled(line([(100.0, 50.0), (130.0, 150.0)]), :finger)]
  (across, down, x, y) = each(
    (-101, 7, 0.0, 57.0),
    (591, -7, 690.0, 43.0),
    (7, -51, 107.0, 0.0),
    (-7, 301, 93.0, 350.0),
    (Int.max_value(), Int.min_value(), 690.0, 0.0),
  )
  expect Grip.alone(1).moved(strokes, Shift { across, down })
    == [blob(), labelled(line([(x, y), (x + 30.0, y + 100.0)]), :finger)]
}

test "the whole drawing stops when any part of it reaches an edge" {
  strokes = [blob(), leg(330.0, 100.0), ring(50.0, 200.0, 30.0)]
  expect Grip.everything.allowed(strokes, Shift { across: -200, down: 200 })
    == Shift { across: -20, down: 100 }
}

// What each stroke is read as, and how the hand crawls.
fn reading(strokes: [Stroke]) -> Text {
  plan = Crawler(hand_of(strokes))
  fingers = plan.hand.fingers.map(finger => "{finger.stroke}").join(",")
  towed = plan.hand.decorations_at(:towed).map(part => "{part.stroke}").join(",")
  "{plan.style.name}: palm {plan.hand.palm.stroke}, fingers {fingers}, towed {towed}"
}

test "a hand that's moved whole is still the same hand" (seed: u32, across: i8, down: i8) {
  strokes = each(wild_strokes(seed), crooked_strokes(seed))
  expect reading(Grip.everything.moved(strokes, Shift { across, down })) == reading(strokes)
}
