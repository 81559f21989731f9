// Loose decorations are dragged behind a hand on a string, like cans behind a wedding car.
import ./crawler { Crawler }
import ./geometry { Placement, Point, Turn }
import ./lines

const string_length = 26.0

// Where one towed decoration is, and where the string is tied to it.
pub data Trailer { placement: Placement, knot: Point }

// There's one trailer for each towed decoration, in the order that they were drawn.
pub fn trailers(crawler: Crawler, tick: Int) -> List<Trailer> {
  var found = List<Trailer>(), edge = crawler.travel(tick) + heel(crawler)
  for decoration in crawler.hand.decorations {
    if decoration.mount != :towed { continue }
    angle = resting_angle(decoration.ink)
    lying = Turn.by(angle)
    ink = decoration.ink.map(point => lying.apply(point))
    box = lines.bounds(ink)
    x = edge - string_length - box.width() / 2.0

    // The rattle comes from the floor, so it stops whenever the hand does.
    rattle = (x / 17.0).sin()
    turn = Turn.by(angle + rattle * 4.0 / max(box.longer_side(), 30.0))
    underside = lying.undo(Point(box.center().x, box.bottom))
    placement = Placement.pinning(underside, Point(x, -4.0 * rattle.abs()), turn)
    front = lying.undo(ink.max_by(point => point.x) else box.center())
    found.push(Trailer { placement, knot: placement.apply(front) })
    edge -= string_length + box.width()
  }

  found
}

// Anything tall falls over.
fn resting_angle(ink: [Point]) -> F64 {
  box = lines.bounds(ink)
  if box.height() <= 1.5 * box.width() { return 0.0 }
  top_to_bottom = ink.sorted_by(point => point.y)
  (top_to_bottom[0] - lines.end(top_to_bottom)).angle_to(Point(1.0, 0.0))
}

// How far back the palm or a footprint goes.
fn heel(crawler: Crawler) -> F64 {
  footings = crawler.legs.filter_map(leg => leg.step?.footing)
  min(footings.map(it => it.middle - it.width / 2.0).min() else 0.0, -crawler.hand.palm.radius)
}
