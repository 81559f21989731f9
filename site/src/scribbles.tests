// Strokes for the other tests to draw with.
import math { tau }
import random
import ./crawler { Crawler }
import ./geometry { Point }
import ./hand { Hand }
import ./labels { relabelled }
import ./lines
import ./move { Grip, Shift }
import ./sketch { Label, Stroke }
import ./snip { Blade }
import ./tape { tape }

pub fn line(corners: [(F64, F64)]) -> Stroke {
  Stroke.through(corners.map(((x, y)) => Point(x, y)))
}

pub fn ring(x: F64, y: F64, radius: F64) -> Stroke {
  Stroke.through(
    List.filled_by(17, i => Point(x, y) + Point.at_angle(tau * F64(i) / 16.0) * radius)
  )
}

// It runs from 300 to 420 across, and from 140 to 260 down.
pub fn blob() -> Stroke { ring(360.0, 200.0, 60.0) }

// The ticket on repairs has its blob a little higher.
pub fn high_blob() -> Stroke { ring(360.0, 180.0, 60.0) }

// The high blob, on the two legs that it struts on.
pub fn strutter() -> List<Stroke> {
  [high_blob(), line([(330.0, 232.0), (300.0, 370.0)]), line([(390.0, 232.0), (420.0, 370.0)])]
}

// Points round a circle, clockwise from `start` turns past its right, for this many turns.
pub fn arc(center: Point, radius: F64, start: F64, turns: F64) -> List<Point> {
  List.filled_by(49, i => center + Point.at_angle(tau * (start + turns * F64(i) / 48.0)) * radius)
}

// A straight finger that hangs from the blob.
pub fn leg(x: F64, length: F64) -> Stroke { line([(x, 250.0), (x, 250.0 + length)]) }

pub fn labelled(stroke: Stroke, label: Label?) -> Stroke { Stroke { ..stroke, label } }

// A hand with three fingers that's been traced in one line, from a corner or the middle fingertip.
pub fn traced_hand(is_begun_at_tip: Bool = false) -> Stroke {
  to_tip: List<(F64, F64)> = [
    (270.0, 90.0), (450.0, 90.0), (450.0, 340.0), (414.0, 340.0), (414.0, 200.0), (378.0, 200.0),
    (378.0, 350.0),
  ]
  from_tip: List<(F64, F64)> = [
    (342.0, 350.0), (342.0, 200.0), (306.0, 200.0), (306.0, 340.0), (270.0, 340.0),
  ]
  if not is_begun_at_tip { return line(to_tip + from_tip + [to_tip[0]]) }
  line([(360.0, 350.0)].list() + from_tip + to_tip + [(360.0, 350.0)])
}

// A palm of any size, with lines that wander off it in any direction.
pub fn wild_strokes(seed: Int) -> List<Stroke> {
  var dice = random.new(seed)
  radius = 10.0 + 110.0 * dice.float()
  var strokes: List<Stroke> = [ring(360.0, 220.0, radius)]
  for _ in 0..dice.below(9) {
    var heading = tau * dice.float()
    var points: List<Point> = [
      Point(360.0, 220.0) + Point.at_angle(heading) * radius * (0.6 + 0.5 * dice.float()),
    ]
    for _ in 0..=dice.below(6) {
      points.push(points[points.size - 1] + Point.at_angle(heading) * 110.0 * dice.float())
      heading += dice.normal()
    }

    strokes.push(Stroke.through(points))
  }

  strokes
}

// A palm with fingers that zigzag or coil, from stubs to ones that cross the board.
pub fn crooked_strokes(seed: Int) -> List<Stroke> {
  var dice = random.new(seed)
  radius = 25.0 + 50.0 * dice.float()
  var strokes: List<Stroke> = [ring(360.0, 130.0, radius)]
  for _ in 0..=dice.below(4) {
    var heading = tau / 4.0 + 0.9 * dice.normal()
    var points: List<Point> = [Point(360.0, 130.0) + Point.at_angle(heading) * radius]
    piece = [25.0, 70.0, 70.0, 120.0, 120.0, 600.0][dice.below(6)]
    for _ in 0..=dice.below(6) {
      points.push(points[points.size - 1] + Point.at_angle(heading) * piece * (0.2 + dice.float()))
      heading += 5.0 * (dice.float() - 0.5)
    }

    strokes.push(Stroke.through(points))
  }

  strokes
}

// A drawing after a dozen tries with Snip, Tape and Label, each aimed at a stroke, and then up to
// three moves.
pub fn repaired(drawn: [Stroke], seed: Int) -> List<Stroke> {
  var dice = random.new(seed), strokes = drawn.list()
  for _ in 0..12 {
    at = dice.below(strokes.size)
    ink = lines.spaced_evenly(strokes[at].points(), 10)
    (aim, swing) = (ink[dice.below(11)], Point.at_angle(tau * dice.float()) * 90.0 * dice.float())
    blade = Blade { from: (aim - swing).rounded(), to: (aim + swing).rounded() }
    strokes = match dice.below(3) {
      0 => blade.snip(strokes) catch _ { continue }
      1 => tape(strokes, ink[10 * dice.below(2)].rounded()) else continue
      else => relabelled(strokes, at, Label.all.get(dice.below(4)))
    }
  }

  for _ in 0..dice.below(4) {
    grip = if dice.below(4) == 0 { Grip.everything } else { Grip.alone(dice.below(strokes.size)) }
    strokes =
      grip.moved(strokes, Shift { across: dice.below(401) - 200, down: dice.below(401) - 200 })
  }

  strokes
}

pub fn hand_of(strokes: [Stroke]) -> Hand { Hand.of(strokes) else panic("the drawing is blank") }

// The plan for the blob with these strokes added.
pub fn crawler_with(strokes: [Stroke]) -> Crawler { Crawler(hand_of(strokes.list() + [blob()])) }
