// Picks out the body of a drawing, and the lines that stick out of it.
import math { pi }
import ./figure { Figure }
import ./geometry { Point }
import ./lines

// A line may start this far short of the palm and still be a finger.
const attaching_range = 26.0

// A finger has to get at least this much further from the palm than it starts.
const shortest_stub = 12.0

// A loop is looked at in this many even steps.
const loop_samples = 200

// `outline` is the closed shape that's filled in, and `stroke` the position of its stroke.
pub data Palm { stroke: Int, ink: List<Point>, outline: List<Point>, center: Point, radius: F64 }
  where 0.0 <= radius <= 1000.0

fn Palm.new(stroke: Int, figure: Figure) -> Palm {
  claim result.stroke == stroke and identical(result.ink, figure.ink)

  box = lines.bounds(figure.ink)
  Palm {
    stroke,
    ink: figure.ink,
    outline: outline_of(figure.path),
    center: box.center(),
    radius: box.longer_side() / 2.0,
  }
}

// A loop is its own outline. A zigzag or a spiral gets the band that would go round it.
fn outline_of(path: [Point]) -> List<Point> {
  (ring, band) = (lines.closed(path), lines.hull(path))
  if 0.35 * lines.area(band) < lines.area(ring) < 1.15 * lines.area(band) { ring } else { band }
}

// The palm is the most blob-like of the strokes at these positions. Having fingers counts too, so a
// big balloon beside a small hand isn't mistaken for it.
pub fn find(figures: [Figure], candidates: [Int]) -> Palm? {
  proved require every i in candidates { 0 <= i < figures.size }

  claim (result is none) == candidates.is_empty()
  claim if result is some(palm) {
    candidates.has(palm.stroke) and identical(palm.ink, figures[palm.stroke].ink)
  }

  palms = candidates.map(i => Palm(i, figures[i]))
  best = try palms.max_by(palm => palm.score(figures))
  holders = palms.filter(palm => best.hangs_from(palm, figures))
  holders.max_by(palm => palm.score(figures)) else best
}

fn Palm.score(self, figures: [Figure]) -> F64 {
  blobbiness(@ink) * (1.0 + F64(min(figures.count(figure => @has_spoke(figure.path)), 5)))
}

// A wide zigzag can cover more of the board than the loop that it's a finger of. A scribbled palm
// may start near a loop too, but that's on its face or is its finger, or has less attached to it.
fn Palm.hangs_from(self, other: Palm, figures: [Figure]) -> Bool {
  (scribble, ring) = (figures[@stroke], figures[other.stroke])
  if scribble.is_loop() or not ring.is_loop() or not other.has_spoke(scribble.path) { return false }

  is_on_face = ring.path.count(point => @distance_to(point) == 0.0) * 2 > ring.path.size
  if is_on_face or @finger_line(ring) is not none { return false }

  rest = figures.filter(it => it.ink != @ink and it.ink != other.ink)
  rest.count(it => other.holds_an_end(it.path)) >= rest.count(it => @holds_an_end(it.path))
}

// A stroke's area, marked down for being thin and, more heavily, for being left open.
fn blobbiness(ink: [Point]) -> F64 {
  band = lines.hull(ink)
  (area, perimeter) = (lines.area(band), lines.length(band))
  if area == 0.0 { return 0.0 }
  roundness = 4.0 * pi * area / (perimeter * perimeter)
  area * roundness * min(lines.length(ink) / perimeter, 1.0).powi(6)
}

pub fn Palm.distance_to(self, point: Point) -> F64 { lines.distance_to_shape(point, @outline) }

fn Palm.is_near(self, point: Point) -> Bool { @distance_to(point) <= attaching_range }

fn Palm.has_spoke(self, path: [Point]) -> Bool { @is_near(path[0]) != @is_near(lines.end(path)) }
fn Palm.holds_an_end(self, path: [Point]) -> Bool { @is_near(path[0]) or @is_near(lines.end(path)) }

// If a stroke is a finger of this palm, gives the line from its root to its tip.
pub fn Palm.finger_line(self, figure: Figure) -> List<Point>? {
  @middle_of_thin_loop(figure) else @middle_of_oval(figure) else @line_from_nearer_end(figure.path)
}

// A thin loop that leads well away from the palm is read from end to end, however it bends or
// slants.
fn Palm.middle_of_thin_loop(self, figure: Figure) -> List<Point>? {
  path = figure.path
  if not figure.is_closed() or @reach_of(path) < shortest_stub { return none }
  ring = lines.spaced_evenly(lines.closed(path), loop_samples)
  from_end = begun_at(ring[..loop_samples], sharpest_turn(ring, 0, loop_samples))
  other_end = sharpest_turn(from_end, loop_samples / 4, loop_samples * 3 / 4)
  middle = @nearer_end_first(up_the_middle(from_end, other_end))

  length = lines.length(middle)
  leads_away = @is_near(middle[0]) and @reach_of(middle) >= @distance_to(middle[0]) + length / 3.0
  if not leads_away or @misfit(figure) is not none { return none }
  is_thin = path.all(point => lines.distance_to_line(point, middle) < length / 6.0)
  if is_thin { middle } else { none }
}

// Where in this stretch of its samples a loop comes nearest to doubling back.
fn sharpest_turn(ring: [Point], from: Int, to: Int) -> Int {
  aside = loop_samples / 10
  List.filled_by(to - from, i => from + i).min_by(at => {
    ring[(at - aside).floor_mod(loop_samples)].distance_to(ring[(at + aside) % loop_samples])
  }) else panic("the stretch has samples")
}

// Any other closed oval is read as if it was begun at the palm. One that's joined by its side, like
// the brim of a hat, isn't a finger.
fn Palm.middle_of_oval(self, figure: Figure) -> List<Point>? {
  path = figure.path
  if not figure.is_closed() { return none }
  root = try List.filled_by(path.size, i => i).min_by(i => path[i].distance_to(@center))

  // One that really was begun there has its root between its two ends.
  if root == 0 or root == path.size - 1 { return none }
  middle = try @line_from_nearer_end(begun_at(path, root))
  perimeter = lines.length(lines.hull(path))
  if middle[0].distance_to(lines.end(middle)) > 0.35 * perimeter { middle } else { none }
}

// The same loop, from the point at this position round to that point again.
fn begun_at(ring: [Point], start: Int) -> List<Point> { ring[start..].list() + ring[..=start] }

fn Palm.line_from_nearer_end(self, path: [Point]) -> List<Point>? {
  line = @nearer_end_first(path)
  if not @is_near(line[0]) { return none }

  reach = @reach_of(line)
  if reach < @distance_to(line[0]) + shortest_stub { return none }

  comes_back = @is_near(lines.end(line)) and reach >= @distance_to(lines.end(line)) + shortest_stub
  if comes_back { @middle_of_sausage(line, reach) } else { line }
}

fn Palm.nearer_end_first(self, path: [Point]) -> List<Point> {
  if @distance_to(lines.end(path)) < @distance_to(path[0]) { path.reversed() } else { path.list() }
}

// How far from the palm a line gets.
fn Palm.reach_of(self, line: [Point]) -> F64 { @distance_to(line[@furthest(line)]) }

fn Palm.furthest(self, line: [Point]) -> Int {
  List.filled_by(line.size, i => i).max_by(i => @distance_to(line[i])) else panic("a line has ink")
}

// Children often draw round a finger. That gives the line up its middle, unless the loop is so fat
// that it's more likely an ear or a hat.
fn Palm.middle_of_sausage(self, line: [Point], reach: F64) -> List<Point>? {
  samples = lines.spaced_evenly(line, loop_samples)
  middle = up_the_middle(samples, try @far_end(samples, reach))
  width = lines.area(lines.closed(line)) / lines.length(middle)
  if width < 0.45 * lines.length(middle) { middle } else { none }
}

// The tip is halfway round the far end, since a blunt finger's furthest point is a corner.
fn Palm.far_end(self, samples: [Point], reach: F64) -> Int? {
  halfway(samples.map(point => @distance_to(point) > reach - shortest_stub))
}

// The position that's halfway from the first of these that's true to the last.
fn halfway(marks: [Bool]) -> Int? { ((try marks.find(true)) + (try marks.find_last(true))) / 2 }

fn up_the_middle(samples: [Point], tip: Int) -> List<Point> {
  gaps = 40
  out = lines.spaced_evenly(samples[..=tip], gaps)
  back = lines.spaced_evenly(samples[tip..].reversed(), gaps)
  List.filled_by(gaps + 1, i => out[i].toward(back[i], 0.5))
}

// Why a stroke can't be a finger, even if it's labelled as one.
pub type Misfit = not_attached | not_sticking_out

// A line is attached by one of its ends, and a closed loop by any part of it.
pub fn Palm.misfit(self, figure: Figure) -> Misfit? {
  path = figure.path
  var holds: List<Point> = [path[0], lines.end(path)]
  if figure.is_closed() { holds = path + lines.spaced_evenly(path, loop_samples) }
  gap = holds.map(point => @distance_to(point)).min() else panic("a line has ends")
  if gap > attaching_range { return :not_attached }
  if @reach_of(path) < gap + shortest_stub { :not_sticking_out } else { none }
}

// Like `finger_line`, for a stroke that's labelled Finger, which may be a loop of any shape.
pub fn Palm.labelled_finger_line(self, figure: Figure) -> List<Point>? {
  claim (result is none) == (@misfit(figure) is not none)

  if @misfit(figure) is not none { return none }
  path = figure.path
  if figure.is_closed() {
    return @middle_of_thin_loop(figure) else @middle_of_any_loop(@begun_at_base(path))
  }

  // All that's left for the guess to refuse is a loop that's too fat.
  @line_from_nearer_end(path) else @middle_of_any_loop(@nearer_end_first(path))
}

// A closed loop's root is halfway along the part that's nearest the palm. If it lies across the
// palm, that may be out in the air, and the root is then as close to there as it can be attached.
fn Palm.begun_at_base(self, path: [Point]) -> List<Point> {
  ring = lines.spaced_evenly(begun_at(path, @furthest(path)), loop_samples)
  gaps = ring.map(point => @distance_to(point))
  least = gaps.min() else panic("a loop has ink")
  base = halfway(gaps.map(gap => gap < least + shortest_stub)) else panic("one gap is the least")
  root =
    List.filled_by(ring.size, i => i).min_by(i => (max(gaps[i], attaching_range), (i - base).abs()))
  begun_at(ring, root else panic("a loop has ink"))
}

// Halfway between two lobes may be back at the palm, and the tip is then the end of the longer one.
fn Palm.middle_of_any_loop(self, line: [Point]) -> List<Point> {
  samples = lines.spaced_evenly(line, loop_samples)
  root = line[0].toward(lines.end(line), 0.5)
  if @far_end(samples, @reach_of(line)) is some(tip) and @is_beyond(samples[tip], root) {
    return up_the_middle(samples, tip)
  }

  up_the_middle(samples, @furthest(samples))
}

fn Palm.is_beyond(self, tip: Point, root: Point) -> Bool {
  @distance_to(tip) > @distance_to(root) and tip.distance_to(root) >= shortest_stub
}
