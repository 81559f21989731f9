// The state of the drawing board.
import extra/undo
import ./crawler { Crawler }
import ./doodle { Breed }
import ./geometry { Point }
import ./labels { relabelled, stroke_at }
import ./lines
import ./move { Grip, Shift }
import ./saving
import ./sketch { Label, Stroke }
import ./snip { Blade }
import ./tape { tape }

const eraser_radius = 14.0

pub type Tool = pen | eraser | snip | tape | label | move

// Why the last repair changed nothing.
pub type Miss = nothing_crossed | too_many_crossings | no_two_ends | no_stroke | nothing_taken

// A stroke that's been tapped, and is waiting for its label.
pub data Choice { position: Int, stroke: Stroke, tap: Point }

// One pointer's press. Nothing changes until it's let go, so the whole of it is one step to undo.
// The trail stops at the board's edge and ignores trembles, so a repair goes by `from` and `to`.
// Only Move has a grip, and only if its press took something.
pub data Gesture { pointer: Int, tool: Tool, trail: Stroke, from: Point, to: Point, grip: Grip? }

var history = undo.History<List<Stroke>>.new(max_steps: 200)
var scribbles_made = 0

pub var tool = Tool.pen
pub var gesture: Gesture? = none
pub var miss: Miss? = none
pub var choice: Choice? = none

pub live strokes = saving.board.value
pub live plan = Crawler.of(@strokes).map(it => Frozen.of(it))
pub live can_undo = @history.can_undo()
pub live can_redo = @history.can_redo()

// How far each stroke is shown from its place, while a move is being dragged.
pub live offsets = if @gesture is some(held) and held.grip is some(grip) {
  grip.offsets(@strokes, Shift.between(held.from, held.to))
} else {
  List.filled(@strokes.size, Point(0.0, 0.0))
}

pub fn pick_up(chosen: Tool) {
  @tool = chosen
  @miss = none
}

// A second pointer is ignored, since it's most likely the side of a hand on the screen.
pub fn press(pointer: Int, point: Point) {
  if @gesture is some(held) and held.pointer != pointer { return }
  at = point.rounded()
  grip = if @tool == :move and @plan is some(plan) {
    Grip.at(at, @strokes, plan.hand.palm)
  } else {
    none
  }

  @gesture = Gesture { pointer, tool: @tool, trail: Stroke.start(point), from: at, to: at, grip }
  @miss = if @tool == :move and grip is none { :nothing_taken } else { none }
}

pub fn drag(pointer: Int, point: Point) {
  if edit @gesture is some(held) and held.pointer == pointer {
    held.trail.extend_to(point)
    held.to = point.rounded()
  }
}

// There's no point if the browser has interrupted a touch. That keeps what was drawn or rubbed out,
// but repairs nothing.
pub fn release(pointer: Int, point: Point?) {
  held = @gesture else return
  if held.pointer != pointer { return }
  @gesture = none
  at = point?.rounded()
  match held.tool {
    :pen => change_to(@strokes + [held.trail])
    :eraser => change_to(after_erasing(@strokes, held.trail))
    :snip => snip_along(Blade { from: held.from, to: at else return })
    :tape => tape_at(at else return)
    :label => offer_labels(at else return)
    :move => move_by(held.grip else return, Shift.between(held.from, at else return))
  }
}

fn snip_along(blade: Blade) {
  cut = blade.snip(@strokes) catch refusal {
    @miss = if refusal == :missed { :nothing_crossed } else { :too_many_crossings }
    return
  }

  change_to(cut)
}

fn tape_at(tap: Point) {
  if tape(@strokes, tap) is some(taped) { change_to(taped) } else { @miss = :no_two_ends }
}

fn offer_labels(tap: Point) {
  if stroke_at(@strokes, tap) is some(position) {
    @choice = Choice { position, stroke: @strokes[position], tap }
  } else {
    @miss = :no_stroke
  }
}

fn move_by(grip: Grip, wanted: Shift) { change_to(grip.moved(@strokes, wanted)) }

pub fn choose(label: Label?) {
  if @choice is some(made) { change_to(relabelled(@strokes, made.position, label)) }
}

pub fn stop_choosing() { @choice = none }

fn after_erasing(before: [Stroke], trail: Stroke) -> List<Stroke> {
  gaps = (lines.length(trail.points()) / eraser_radius).ceil().to_int_clamped(low: 1)
  rubbed = lines.spaced_evenly(trail.points(), gaps)
  before.filter(stroke => lines.gap(rubbed, stroke.points()) > eraser_radius)
}

// Puts a whole drawing on the board. Undo brings back the one that was there.
pub fn start_from(take drawn: List<Stroke>) {
  change_to(drawn)
  @gesture = none
  @tool = :pen
}

// The breeds take turns, so that each press shows another crawl.
pub fn scribble() {
  start_from(Breed.all[@scribbles_made % Breed.all.size].scribble(Random.below(1_000_000)))
  @scribbles_made += 1
}

fn change_to(take next: List<Stroke>) {
  if next != @strokes { @history.record(@strokes) }
  show(next)
}

pub fn step_back() {
  var shown = @strokes
  @history.undo(edit shown)
  show(shown)
}

pub fn step_forward() {
  var shown = @strokes
  @history.redo(edit shown)
  show(shown)
}

fn show(take next: List<Stroke>) {
  if next.is_empty() { @tool = :pen }
  @miss = none

  // Another stroke may now be where the tapped one was, or the one that's being moved.
  @choice = none
  if @gesture is some(held) and held.tool == :move and next != @strokes { @gesture = none }
  saving.board.set(next)
}
