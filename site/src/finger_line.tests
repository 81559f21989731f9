import ./palm { Misfit }
import ./scribbles {
  blob, crooked_strokes, hand_of, labelled, leg, line, loopy_strokes, palm_of, ring, wild_strokes,
}
import ./sketch { Stroke }
import ./specimens { loop_that_bends_back }

test "a finger that's drawn toward the palm still has its root there" {
  hand = hand_of([blob(), line([(600.0, 200.0), (420.0, 200.0)])])
  expect hand.fingers.map(it => (it.root().x, it.tip().x)) == [(420.0, 600.0)]
}

test "a line may stop a little short of the palm, but not a lot" {
  expect hand_of([blob(), line([(446.0, 200.0), (600.0, 200.0)])]).fingers.size == 1
  expect hand_of([blob(), line([(447.0, 200.0), (600.0, 200.0)])]).fingers.size == 0
}

test "a line that's labelled Decoration rides or is towed, and is no finger" {
  near = line([(440.0, 200.0), (600.0, 200.0)])
  hand = hand_of([blob(), labelled(leg(330.0, 150.0), :decoration), labelled(near, :decoration)])
  expect hand.fingers.is_empty() and hand.decorations.map(it => it.mount) == [:on_palm, :towed]
}

fn misfit_of(drawn: Stroke) -> Misfit? { palm_of(blob()).misfit(Figure(drawn.points())) }

test "a labelled finger has to start within 26 of the palm, and get 12 further" {
  expect misfit_of(line([(446.0, 200.0), (458.0, 200.0)])) is none
  expect misfit_of(line([(447.0, 200.0), (600.0, 200.0)])) == some(:not_attached)
  expect misfit_of(line([(446.0, 200.0), (457.0, 200.0)])) == some(:not_sticking_out)
  expect misfit_of(line([(200.0, 300.0), (360.0, 200.0), (520.0, 300.0)])) == some(:not_attached)
  expect misfit_of(ring(486.0, 200.0, 40.0)) is none
  expect misfit_of(ring(487.0, 200.0, 40.0)) == some(:not_attached)
  expect misfit_of(each(ring(360.0, 200.0, 20.0), ring(360.0, 200.0, 75.0), line([(420.0, 200.0)])))
    == some(:not_sticking_out)
}

test "a stroke that's labelled Finger is one as soon as the palm is in reach" {
  (stick, far) = (labelled(leg(360.0, 150.0), :finger), ring(100.0, 100.0, 40.0))
  expect hand_of([far, stick]).fingers.is_empty()
  expect hand_of([far, stick, blob()]).fingers.map(it => it.stroke) == [1]
}

fn expect_fingers_kept(strokes: [Stroke]) {
  palm = palm_of(strokes[0])
  for figure in strokes[1..].map(stroke => Figure(stroke.points())) {
    guessed = guessed(palm, figure) else continue
    expect palm.misfit(figure) is none
    if not figure.is_closed() { expect of(palm, figure, :finger) == guessed }
  }
}

test "the label Finger never unmakes a finger, and only moves the bones of a closed loop" (
  seed: u32,
) {
  expect_fingers_kept(each(wild_strokes(seed), crooked_strokes(seed), loopy_strokes(seed)))
}

test "a thin loop whose tip bends back to the palm keeps its bones when it's labelled" {
  expect_fingers_kept(loop_that_bends_back())
}
