// Writes geometry as the text of SVG attributes.
import ./geometry { Placement, Point }

pub fn pair(point: Point) -> Text { "{point.x.round_to(1)} {point.y.round_to(1)}" }

// The first point is written twice, so that a line of one point still shows as a dot.
pub fn path(line: [Point]) -> Text { "M {pair(line[0])} L {line.map(pair).join(" ")}" }

// Which of style.css's `tint-` classes the finger at this position has.
pub fn tint(finger: Int) -> Int { finger % 6 }

pub fn translation(offset: Point) -> Text { "translate({pair(offset)})" }

// A `transform` that turns and moves a part, and never scales it.
pub fn transform(placement: Placement) -> Text {
  (cos, sin) = (placement.turn.cos.round_to(5), placement.turn.sin.round_to(5))
  "matrix({cos} {sin} {-sin} {cos} {placement.at.x.round_to(2)} {placement.at.y.round_to(2)})"
}
