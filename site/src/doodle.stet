// Scribbles a hand as a child might. Its strokes go through the same rules as anyone else's.
import math { pi, tau }
import random { Rng }
import ./geometry { Point }
import ./lines
import ./sketch { Stroke }

// The fingers fan out from `first` to `last`, in degrees clockwise from the right, and each is
// drawn as `pieces` straight lines.
pub table Breed | fingers: Int | length: F64 | pieces: Int | first: F64 | last: F64 {
  spider        | 4            | 190.0       | 2           | 20.0       | 160.0
  beetle        | 6            | 85.0        | 2           | 42.0       | 138.0
  spring        | 3            | 200.0       | 4           | 45.0       | 135.0
  hobbler       | 2            | 215.0       | 2           | 40.0       | 120.0
  stilts        | 2            | 190.0       | 2           | 65.0       | 115.0
  grabber       | 3            | 195.0       | 3           | -25.0      | 25.0
  hook          | 1            | 220.0       | 3           | -10.0      | -10.0
}

const center = Point(360.0, 170.0)

pub fn Breed.scribble(self, seed: Int) -> List<Stroke> {
  var dice = random.new(seed)
  size = Point(about(78.0, edit dice), about(58.0, edit dice))
  var inks: List<List<Point>> = [blob(size, edit dice)]
  for i in 0..@fingers {
    angle = (@first + (@last - @first) * F64(i) / F64(max(@fingers - 1, 1))).to_radians()
    length = about(if self == :hobbler and i == 1 { @length / 2.0 } else { @length }, edit dice)
    inks.push(finger(rim(size, angle), angle, length, @pieces))
  }

  if self == :hobbler or dice.chance(0.4) { inks.push(finger(rim(size, -2.0), -2.0, 50.0, 2)) }
  if dice.chance(0.8) { inks += face(edit dice) }
  if dice.chance(0.4) { inks.push(star(Point(90.0, 110.0), dice.between(4, 7))) }
  inks.map(ink => Stroke.through(ink))
}

fn about(amount: F64, edit dice: Rng) -> F64 { amount * (0.9 + 0.2 * dice.float()) }

fn rim(size: Point, angle: F64) -> Point {
  center + Point(size.x * angle.cos(), size.y * angle.sin())
}

fn blob(size: Point, edit dice: Rng) -> List<Point> {
  (lumps, shift) = (F64(dice.between(2, 5)), tau * dice.float())
  all_round(40).map(angle => rim(size * (1.0 + 0.06 * (lumps * angle + shift).sin()), angle))
}

// A finger of four pieces zigzags, and any other droops toward the floor.
fn finger(root: Point, angle: F64, length: F64, pieces: Int) -> List<Point> {
  droop = if angle < pi / 2.0 { 0.75 } else { -0.75 }
  var points: List<Point> = [root]
  for piece in 0..pieces {
    bend = if pieces == 4 { F64(piece % 2 * 2 - 1) } else { F64(piece) - 0.3 }
    points.push(lines.end(points) + Point.at_angle(angle + droop * bend) * length / F64(pieces))
  }

  points
}

fn face(edit dice: Rng) -> List<List<Point>> {
  smile =
    all_round(24)[2..=9].map(angle => center + Point(14.0, 4.0) + Point.at_angle(angle) * 28.0)
  [
    eye(Point(-4.0, -14.0), about(17.0, edit dice)),
    eye(Point(35.0, -12.0), about(14.0, edit dice)),
    smile,
  ]
}

fn eye(offset: Point, radius: F64) -> List<Point> {
  all_round(16).map(angle => center + offset + Point.at_angle(angle) * radius)
}

fn star(at: Point, spikes: Int) -> List<Point> {
  angles = all_round(spikes * 2)
  List.filled_by(
    angles.size,
    i => at + Point.at_angle(angles[i]) * if i % 2 == 0 { 34.0 } else { 17.0 },
  )
}

// Angles that go once round, and end where they began.
fn all_round(gaps: Int) -> List<F64> { List.filled_by(gaps + 1, i => tau * F64(i) / F64(gaps)) }
