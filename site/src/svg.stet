// Writes geometry as the text of SVG attributes.
import ./geometry { Point }

pub fn pair(point: Point) -> Text { "{point.x.round_to(1)} {point.y.round_to(1)}" }

// The first point is written twice, so that a line of one point still shows as a dot.
pub fn path(line: [Point]) -> Text { "M {pair(line[0])} L {line.map(pair).join(" ")}" }

// Which of style.css's `tint-` classes the finger at this position has.
pub fn tint(finger: Int) -> Int { finger % 6 }
