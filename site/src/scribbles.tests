// Strokes for the other tests to draw with.
import math { tau }
import random { Rng }
import ./crawler { Crawler }
import ./figure { Figure }
import ./geometry { Point }
import ./hand { Hand }
import ./labels { relabelled }
import ./lines
import ./move { Grip, Shift }
import ./palm { Palm }
import ./sketch { Label, Stroke }
import ./snip { Blade }
import ./tape { tape }

pub fn line(corners: [(F64, F64)]) -> Stroke {
  Stroke.through(corners.map(((x, y)) => Point(x, y)))
}

// Points round an oval of this size, clockwise from `start` turns past its right, for this many
// turns.
pub fn round_line(center: Point, size: Point, start: F64, turns: F64, steps: Int) -> List<Point> {
  List.filled_by(steps + 1, i => {
    way = Point.at_angle(tau * (start + turns * F64(i) / F64(steps)))
    center + Point(way.x * size.x, way.y * size.y) / 2.0
  })
}

// A circle that's begun at its right. It has few points, so that a page test can draw it quickly.
pub fn ring(x: F64, y: F64, radius: F64) -> Stroke {
  Stroke.through(round_line(Point(x, y), Point(2.0, 2.0) * radius, 0.0, 1.0, 16))
}

// Part of a circle, for a longer stroke to go round.
pub fn arc(center: Point, radius: F64, start: F64, turns: F64) -> List<Point> {
  round_line(center, Point(2.0, 2.0) * radius, start, turns, 48)
}

// A smooth oval, as a slow pen leaves it.
pub fn oval(center: Point, size: Point, start: F64, turns: F64) -> Stroke {
  Stroke.through(round_line(center, size, start, turns, 120))
}

// It runs from 300 to 420 across, and from 140 to 260 down.
pub fn blob() -> Stroke { ring(360.0, 200.0, 60.0) }

// A straight finger that hangs from the blob.
pub fn leg(x: F64, length: F64) -> Stroke { line([(x, 250.0), (x, 250.0 + length)]) }

// It runs from 120 to 240 down, which leaves more of the board below it than the blob does.
pub fn high_blob() -> Stroke { ring(360.0, 180.0, 60.0) }

pub fn left_leg() -> Stroke { line([(330.0, 232.0), (300.0, 370.0)]) }
pub fn right_leg() -> Stroke { line([(390.0, 232.0), (420.0, 370.0)]) }

// The high blob, on the two legs that it struts on.
pub fn strutter() -> List<Stroke> { [high_blob(), left_leg(), right_leg()] }

// A palm that's scribbled to and fro, and has no outline.
pub fn scrawl() -> Stroke {
  line([
    (300.0, 150.0), (420.0, 150.0), (300.0, 200.0), (420.0, 200.0), (300.0, 250.0), (420.0, 250.0),
  ])
}

pub fn labelled(stroke: Stroke, label: Label?) -> Stroke { Stroke { ..stroke, label } }

// A hand with three fingers that's been traced in one line, from a corner or the middle fingertip.
pub fn traced_hand(is_begun_at_tip: Bool = false) -> Stroke {
  to_tip: List<(F64, F64)> = [
    (270.0, 90.0), (450.0, 90.0), (450.0, 340.0), (414.0, 340.0), (414.0, 200.0), (378.0, 200.0),
    (378.0, 350.0),
  ]
  from_tip: List<(F64, F64)> = [
    (342.0, 350.0), (342.0, 200.0), (306.0, 200.0), (306.0, 340.0), (270.0, 340.0),
  ]
  if not is_begun_at_tip { return line(to_tip + from_tip + [to_tip[0]]) }
  line([(360.0, 350.0)].list() + from_tip + to_tip + [(360.0, 350.0)])
}

// A palm of any size, with lines that wander off it in any direction.
pub fn wild_strokes(seed: Int) -> List<Stroke> {
  var dice = random.new(seed)
  radius = 10.0 + 110.0 * dice.float()
  var strokes: List<Stroke> = [ring(360.0, 220.0, radius)]
  for _ in 0..dice.below(9) {
    var heading = tau * dice.float()
    var points: List<Point> = [
      Point(360.0, 220.0) + Point.at_angle(heading) * radius * (0.6 + 0.5 * dice.float()),
    ]
    for _ in 0..=dice.below(6) {
      points.push(points[points.size - 1] + Point.at_angle(heading) * 110.0 * dice.float())
      heading += dice.normal()
    }

    strokes.push(Stroke.through(points))
  }

  strokes
}

// A palm with fingers that zigzag or coil, from stubs to ones that cross the board.
pub fn crooked_strokes(seed: Int) -> List<Stroke> {
  var dice = random.new(seed)
  radius = 25.0 + 50.0 * dice.float()
  var strokes: List<Stroke> = [ring(360.0, 130.0, radius)]
  for _ in 0..=dice.below(4) {
    var heading = tau / 4.0 + 0.9 * dice.normal()
    var points: List<Point> = [Point(360.0, 130.0) + Point.at_angle(heading) * radius]
    piece = [25.0, 70.0, 70.0, 120.0, 120.0, 600.0][dice.below(6)]
    for _ in 0..=dice.below(6) {
      points.push(points[points.size - 1] + Point.at_angle(heading) * piece * (0.2 + dice.float()))
      heading += 5.0 * (dice.float() - 0.5)
    }

    strokes.push(Stroke.through(points))
  }

  strokes
}

// A palm with fingers that are one curl, or have up to three straight pieces and then a loop.
pub fn curly_strokes(seed: Int) -> List<Stroke> {
  var dice = random.new(seed)
  (center, radius) = (Point(360.0, 150.0), 25.0 + 50.0 * dice.float())
  var strokes: List<Stroke> = [labelled(ring(center.x, center.y, radius), :palm)]
  for _ in 0..=dice.below(3) {
    var heading = tau / 4.0 + 1.1 * dice.normal()
    var points: List<Point> = [center + Point.at_angle(heading) * radius]
    pieces = dice.below(4)
    for _ in 0..pieces {
      points.push(lines.end(points) + Point.at_angle(heading) * (30.0 + 70.0 * dice.float()))
      heading += 3.0 * (dice.float() - 0.5)
    }

    if pieces == 0 {
      add_curl(
        edit points,
        heading + dice.normal(),
        20.0 + 160.0 * dice.float(),
        0.4 + 0.55 * dice.float(),
        edit dice,
      )
    } else {
      add_curl(
        edit points,
        heading,
        6.0 + 100.0 * dice.float(),
        0.8 + 0.5 * dice.float(),
        edit dice,
      )
    }

    strokes.push(Stroke.through(if dice.chance(0.8) { points } else { points.reversed() }))
  }

  strokes
}

// Goes on from the end of a line, round an oval of about this radius, to either side.
fn add_curl(edit points: List<Point>, heading: F64, radius: F64, turns: F64, edit dice: Rng) {
  (ahead, start) = (Point.at_angle(heading), lines.end(points))
  aside = Point(-ahead.y, ahead.x) * (0.6 + 0.4 * dice.float())
    * if dice.chance(0.5) { 1.0 } else { -1.0 }
  points += arc(Point(0.0, 1.0), 1.0, 0.75, turns)
    .map(at => start + (ahead * at.x + aside * at.y) * radius)
}

// A palm, with loops of any shape on it and around it that are labelled Finger.
pub fn loopy_strokes(seed: Int) -> List<Stroke> {
  var dice = random.new(seed)
  radius = 10.0 + 90.0 * dice.float()
  var strokes: List<Stroke> = [ring(360.0, 220.0, radius)]
  for _ in 0..=dice.below(4) {
    root = Point(360.0, 220.0) + Point.at_angle(tau * dice.float()) * radius * 1.3 * dice.float()
    size = [20.0, 80.0, 200.0][dice.below(3)]
    var points: List<Point> = [root]
    for _ in 0..=dice.below(5) {
      points.push(root + Point.at_angle(tau * dice.float()) * size * dice.float())
    }

    // Most are closed, and begun at any of their points.
    if dice.chance(0.7) { points = lines.begun_at(points, dice.below(points.size)) }
    strokes.push(labelled(Stroke.through(points), :finger))
  }

  strokes
}

// The drawing, with a ball of any size on about half of its lines' ends.
pub fn with_trinkets(strokes: [Stroke], seed: Int) -> List<Stroke> {
  var dice = random.new(seed), all = strokes.list()
  for tip in strokes[1..].map(stroke => lines.end(stroke.points())) {
    radius = 5.0 + 39.0 * dice.float()
    center = tip + Point.at_angle(7.0 * dice.float()) * radius
    if dice.chance(0.5) { all.push(ring(center.x, center.y, radius)) }
  }

  all
}

// A drawing after a dozen tries with Snip, Tape and Label, each aimed at a stroke, and then up to
// three moves.
pub fn repaired(drawn: [Stroke], seed: Int) -> List<Stroke> {
  var dice = random.new(seed), strokes = drawn.list()
  for _ in 0..12 {
    at = dice.below(strokes.size)
    ink = lines.spaced_evenly(strokes[at].points(), 10)
    (aim, swing) = (ink[dice.below(11)], Point.at_angle(tau * dice.float()) * 90.0 * dice.float())
    blade = Blade { from: (aim - swing).rounded(), to: (aim + swing).rounded() }
    strokes = match dice.below(3) {
      0 => blade.snip(strokes) catch _ { continue }
      1 => tape(strokes, ink[10 * dice.below(2)].rounded()) else continue
      else => relabelled(strokes, at, Label.all.get(dice.below(4)))
    }
  }

  for _ in 0..dice.below(4) {
    grip = if dice.below(4) == 0 { Grip.everything } else { Grip.alone(dice.below(strokes.size)) }
    strokes =
      grip.moved(strokes, Shift { across: dice.below(401) - 200, down: dice.below(401) - 200 })
  }

  strokes
}

pub fn palm_of(stroke: Stroke) -> Palm { Palm(0, Figure(stroke.points())) }

pub fn hand_of(strokes: [Stroke]) -> Hand { Hand.of(strokes) else panic("the drawing is blank") }

// The plan for the blob with these strokes added.
pub fn crawler_with(strokes: [Stroke]) -> Crawler { Crawler(hand_of(strokes.list() + [blob()])) }
