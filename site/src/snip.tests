import test_tabs { css }
import ./scribbles { hand_of, high_blob, labelled, line, traced_hand }
import ./sketch { Label }
import ./visitor {
  board_with, coach, crawl, draw, free_the_fingers, marks, numbers, on_the_board, open_touch_screen,
  sheet, snip, tally,
}

fn level(from: F64, to: F64, y: F64) -> Blade { Blade { from: Point(from, y), to: Point(to, y) } }

test "a stroke that's crossed once becomes two unlabelled ones, in its place" {
  (before, after) = (labelled(line([(5.0, 5.0)]), :palm), labelled(line([(9.0, 9.0)]), :decoration))
  crossed = labelled(line([(100.0, 0.0), (110.0, 30.0)]), :finger)
  expect level(0.0, 200.0, 20.0).snip([before, crossed, after])
    == [before, line([(100.0, 0.0), (107.0, 20.0)]), line([(107.0, 20.0), (110.0, 30.0)]), after]
}

test "of a stroke that's crossed twice, the piece with less ink is labelled Finger" {
  sausage = labelled(line([(10.0, 0.0), (10.0, 100.0), (40.0, 100.0), (40.0, 0.0)]), :palm)
  y = each(49.0, 50.0, 51.0)
  rest = line([(10.0, 0.0), (10.0, y), (40.0, y), (40.0, 0.0)])
  between = line([(10.0, y), (10.0, 100.0), (40.0, 100.0), (40.0, y)])

  // At 50 they tie, counting the join.
  expect level(0.0, 50.0, y).snip([sausage])
    == if y < 50.0 {
      [labelled(rest, :finger), between]
    } else {
      [rest, labelled(between, :finger)]
    }
}

test "nothing is cut if any stroke is crossed three times" {
  zigzag = line([(10.0, 0.0), (20.0, 50.0), (30.0, 0.0), (40.0, 50.0)])
  expect level(0.0, 99.0, 20.0)
    .snip([line([(60.0, 0.0), (60.0, 50.0)]), zigzag]) fails Refusal.too_many_crossings
}

test "touching isn't crossing" {
  touching = each(
    line([(20.0, 0.0), (30.0, 20.0), (40.0, 0.0)]),
    line([(20.0, 0.0), (20.0, 20.0), (40.0, 20.0), (40.0, 0.0)]),
    line([(20.0, 0.0), (20.0, 20.0)]),
    line([(20.0, 20.0), (40.0, 20.0)]),
    line([(30.0, 20.0)]),
    line([(50.0, 0.0), (50.0, 40.0)]),
    line([(10.0, 0.0), (10.0, 20.0), (10.0, 40.0)]),
    line([(40.0, 0.0), (40.0, 20.0), (60.0, 20.0), (60.0, 40.0)]),
  )
  expect each(level(10.0, 50.0, 20.0), level(50.0, 10.0, 20.0), level(30.0, 30.0, 20.0))
    .snip([touching]) fails Refusal.missed
}

test "a stroke that crosses at a drawn dot, or runs along the blade first, is cut once" {
  along: List<(F64, F64)> = [(20.0, 20.0), (40.0, 20.0)]
  on_blade = along[..each(1, 2)].list()
  expect level(10.0, 50.0, 20.0).snip([line([(20.0, 0.0)].list() + on_blade + [(30.0, 40.0)])])
    == [line([(20.0, 0.0), (20.0, 20.0)]), line(on_blade + [(30.0, 40.0)])]
}

test "three snips free a traced hand's fingers, wherever it was begun" {
  corners = traced_hand(is_begun_at_tip: each(false, true))

  // A slow pen leaves a dot every few units.
  var strokes: List<Stroke> = [
    each(corners, Stroke.through(lines.spaced_evenly(corners.points(), 400))),
  ]
  for (from, to) in [(405.0, 460.0), (330.0, 390.0), (260.0, 315.0)] {
    strokes = level(from, to, 215.0).snip(strokes)
  }

  fingers = hand_of(strokes).fingers.sorted_by(finger => finger.root().x)
  expect strokes.size == 4 and fingers.size == 3
  for i, (x, y) in [(288.0, 340.0), (360.0, 350.0), (432.0, 340.0)] {
    expect strokes[fingers[i].stroke].label == some(:finger)
    expect fingers[i].root().distance_to(Point(x, 215.0)) < 3.0
    expect fingers[i].tip().distance_to(Point(x, y)) < 3.0
  }
}

// On a grid this small, dots are often on the blade or at its ends.
type Peg = Int where 0 <= it <= 6
type Pegs = List<(Peg, Peg)> where 1 <= it.size <= 6

fn peg_point(peg: (Peg, Peg)) -> Point { Point(F64(peg.0), F64(peg.1)) * 10.0 }

// Walks the ink in tiny steps, and counts each change of side that keeps between the blade's ends.
fn crossings_on_a_walk(ink: [Point], blade: Blade) -> Int {
  along = (blade.to - blade.from).unit() * 1e-3
  var crossings = 0, side = 0.0, is_clear_of_ends = true
  for i in 1..ink.size {
    for step in 0..=100 {
      point = ink[i - 1] + (ink[i] - ink[i - 1]) * F64(step) / 100.0
      aside = (blade.to - blade.from).cross(point - blade.from)
      if aside.abs() < 1e-9 or aside * side < 0.0 {
        start = (blade.to - blade.from).cross(ink[i - 1] - blade.from)
        end = (blade.to - blade.from).cross(ink[i] - blade.from)
        met = if aside.abs() < 1e-9 {
          point
        } else {
          ink[i - 1].toward(ink[i], start / (start - end))
        }

        if lines.distance_to_segment(met, blade.from + along, blade.to - along) > 1e-6 {
          is_clear_of_ends = false
        }
      }

      if aside.abs() < 1e-9 { continue }
      if aside * side < 0.0 and is_clear_of_ends { crossings += 1 }
      (side, is_clear_of_ends) = (aside, true)
    }
  }

  crossings
}

test "a snip cuts where a walk along the ink crosses it, and moves no ink" (
  pegs: Pegs,
  from: (Peg, Peg),
  to: (Peg, Peg),
  label: Label?,
) {
  stroke = labelled(Stroke.through(pegs.map(peg_point)), label)
  (ink, blade) = (stroke.points(), Blade { from: peg_point(from), to: peg_point(to) })
  crossings = crossings_on_a_walk(ink, blade)
  cut = blade.snip([stroke]) catch refusal {
    expect if refusal == :missed { crossings == 0 } else { crossings > 2 }
    return
  }

  expect 1 <= crossings <= 2 and cut.size == 2 and cut[0].dots[0] == stroke.dots[0]
  expect cut.filter_map(piece => piece.label) == [Label.finger].repeat(crossings - 1)

  // Rounding moves a cut by less than one unit.
  (first, second) = (cut[0].points(), cut[1].points())
  for point in lines.spaced_evenly(ink, 100) {
    expect min(lines.distance_to_line(point, first), lines.distance_to_line(point, second)) < 0.71
  }

  join = if crossings == 2 { second[0].distance_to(lines.end(second)) } else { 0.0 }
  expect (lines.length(first) + lines.length(second) - join).is_near(lines.length(ink), 1.0)
}

test "a traced hand's fingers are snipped free one at a time, and each snip is one step"
    with test_tabs {
  set_time_limit(120s)
  traced = traced_hand(is_begun_at_tip: each(false, true))
  tab = board_with([traced])
  expect crawl(tab) == "Skate."
  snip(tab, (260.0, 215.0), (460.0, 215.0))
  expect coach(tab) == "Too many lines! Snip one finger at a time."
  expect on_the_board(tab) == [traced]

  free_the_fingers(tab)
  expect tally(tab) == "4 strokes: 1 palm, 3 fingers, 0 decorations" and crawl(tab) == "Ripple."
  expect on_the_board(tab).filter_map(stroke => stroke.label) == [:finger, :finger, :finger]
  expect marks(tab) == "FFF"
  expect coach(tab) == "Drag across a line or a finger to cut it."
  snipped = on_the_board(tab)
  for _ in 0..3 { tab.click("Undo") }
  expect on_the_board(tab) == [traced]
  tab.click("Undo")
  expect tally(tab) == "Nothing drawn yet." and tab.attribute("Pen", "aria-pressed") == "true"
  for _ in 0..4 { tab.click("Redo") }
  expect on_the_board(tab) == snipped
}

test "a snip is shown and made straight from press to release, even off the board" with test_tabs {
  tab = board_with([line([(700.0, 0.0), (700.0, 400.0)])])
  tab.click("Snip")
  tab.point_at(sheet(), 600.0, 100.0)
  tab.pointer_down()
  tab.point_at(sheet(), 620.0, 400.0)
  tab.point_at(sheet(), 800.0, 300.0)
  expect numbers(tab, ".blade", "d")[2..] == [600.0, 100.0, 800.0, 300.0]
  tab.pointer_up()
  expect on_the_board(tab)
    == [line([(700.0, 0.0), (700.0, 200.0)]), line([(700.0, 200.0), (700.0, 400.0)])]
  expect tab.count(css(".blade")) == 0
}

test "a snip that misses or is interrupted makes no step" with test_tabs {
  tab = open_touch_screen()
  draw(tab, [high_blob()])
  snip(tab, (10.0, 10.0), (200.0, 10.0))
  expect coach(tab) == "Missed! Drag right across a line to cut it."
  tab.finger_down(sheet(), 360.0, 180.0)
  tab.finger_move(sheet(), 600.0, 250.0)
  tab.cancel_touch()
  expect on_the_board(tab) == [high_blob()] and tab.count(css(".blade")) == 0
  tab.click("Undo")
  expect tally(tab) == "Nothing drawn yet."
}
