// Ways to find the line up the middle of a finger that's drawn as a loop, from its root to its tip.
// finger_line.stet says which loop is read in which way.
import ./figure { Figure }
import ./geometry { Point }
import ./lines
import ./palm { Palm, Sprout, attaching_range, shortest_stub }

// A loop is looked at in this many even steps.
const loop_samples = 200

// Reads a closed loop between the two places where it doubles back, if it's thin and leads well
// away from the palm.
pub fn middle_of_thin_loop(palm: Palm, figure: Figure) -> List<Point>? {
  if palm.reach_of(figure.path) < shortest_stub { return none }
  ring = lines.spaced_evenly(lines.closed(figure.path), loop_samples)
  from_end = lines.begun_at(ring[..loop_samples], sharpest_turn(ring, 0, loop_samples))
  other_end = sharpest_turn(from_end, loop_samples / 4, loop_samples * 3 / 4)
  middle = palm.nearer_end_first(up_the_middle(from_end, other_end))

  length = lines.length(middle)
  leads_away =
    palm.is_near(middle[0]) and palm.reach_of(middle) >= palm.distance_to(middle[0]) + length / 3.0
  if not leads_away or palm.misfit(figure) is not none { return none }
  is_thin = figure.path.all(point => lines.distance_to_line(point, middle) < length / 6.0)
  if is_thin { middle } else { none }
}

// Where in this stretch of its samples a loop comes nearest to doubling back.
fn sharpest_turn(ring: [Point], from: Int, to: Int) -> Int {
  aside = loop_samples / 10
  List.filled_by(to - from, i => from + i).min_by(at => {
    ring[(at - aside).floor_mod(loop_samples)].distance_to(ring[(at + aside) % loop_samples])
  }) else panic("the stretch has samples")
}

// Reads a closed loop as a sausage that was begun at the palm. One that's joined by its side, like
// the brim of a hat, isn't a finger.
pub fn middle_of_oval(palm: Palm, path: [Point]) -> List<Point>? {
  root = try List.filled_by(path.size, i => i).min_by(i => path[i].distance_to(palm.center))

  // One that really was begun there is a sausage as it stands, with its root between its two ends.
  if root == 0 or root == path.size - 1 { return none }
  middle = try middle_of_sausage(palm, try palm.sprout(lines.begun_at(path, root)))
  perimeter = lines.length(lines.hull(path))
  if middle[0].distance_to(lines.end(middle)) > 0.35 * perimeter { middle } else { none }
}

// Reads a line that goes out from the palm and comes back, unless it's too fat for its length.
pub fn middle_of_sausage(palm: Palm, sprout: Sprout) -> List<Point>? {
  samples = lines.spaced_evenly(sprout.line, loop_samples)
  middle = up_the_middle(samples, try far_end(palm, samples, sprout.reach))
  width = lines.area(lines.closed(sprout.line)) / lines.length(middle)
  if width < 0.45 * lines.length(middle) { middle } else { none }
}

// Reads a loop of any shape that begins at its root. Halfway between two lobes may be back at the
// palm, and the tip is then the end of the longer one.
pub fn middle_of_any_loop(palm: Palm, line: [Point]) -> List<Point> {
  samples = lines.spaced_evenly(line, loop_samples)
  root = line[0].toward(lines.end(line), 0.5)
  if far_end(palm, samples, palm.reach_of(line)) is some(tip)
      and is_beyond(palm, samples[tip], root) {
    return up_the_middle(samples, tip)
  }

  up_the_middle(samples, palm.furthest(samples))
}

fn is_beyond(palm: Palm, tip: Point, root: Point) -> Bool {
  palm.distance_to(tip) > palm.distance_to(root) and tip.distance_to(root) >= shortest_stub
}

// The same closed loop, begun halfway along the part that's nearest the palm. If it lies across the
// palm, that may be out in the air, and it's then begun as close to there as it can be attached.
pub fn begun_at_base(palm: Palm, path: [Point]) -> List<Point> {
  ring = lines.spaced_evenly(lines.begun_at(path, palm.furthest(path)), loop_samples)
  gaps = ring.map(point => palm.distance_to(point))
  least = gaps.min() else panic("a loop has ink")
  base = halfway(gaps.map(gap => gap < least + shortest_stub)) else panic("one gap is the least")
  root =
    List.filled_by(ring.size, i => i).min_by(i => (max(gaps[i], attaching_range), (i - base).abs()))
  lines.begun_at(ring, root else panic("a loop has ink"))
}

// The tip is halfway round the far end, since a blunt finger's furthest point is a corner.
fn far_end(palm: Palm, samples: [Point], reach: F64) -> Int? {
  halfway(samples.map(point => palm.distance_to(point) > reach - shortest_stub))
}

// The position that's halfway from the first of these that's true to the last.
fn halfway(marks: [Bool]) -> Int? { ((try marks.find(true)) + (try marks.find_last(true))) / 2 }

// The line that's halfway between a loop's way out to its tip and its way back.
fn up_the_middle(samples: [Point], tip: Int) -> List<Point> {
  gaps = 40
  out = lines.spaced_evenly(samples[..=tip], gaps)
  back = lines.spaced_evenly(samples[tip..].reversed(), gaps)
  List.filled_by(gaps + 1, i => out[i].toward(back[i], 0.5))
}
