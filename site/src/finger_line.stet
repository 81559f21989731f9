// Decides whether a stroke is a finger, and gives the line that its bones follow from root to tip.
//
// Children often draw round a finger, and its bones then go up the middle. loops.stet has four ways
// to find that middle, and they're chosen among here. Each gives none if the loop doesn't suit it,
// except the last resort, `middle_of_any_loop`.
import ./figure { Figure }
import ./geometry { Point }
import ./loops {
  begun_at_base, middle_of_any_loop, middle_of_oval, middle_of_sausage, middle_of_thin_loop,
}
import ./palm { Palm }
import ./sketch { Label }

pub fn of(palm: Palm, figure: Figure, label: Label?) -> List<Point>? {
  match label {
    some(:decoration) => none
    some(:finger) => labelled_finger(palm, figure)
    some(:palm) | none => guessed(palm, figure)
  }
}

// With no label to go by, a loop that's fat is more likely an ear or a hat than a finger.
pub fn guessed(palm: Palm, figure: Figure) -> List<Point>? {
  // A closed loop may have been begun anywhere, so its root has to be looked for. A thin one's is
  // where it doubles back, which holds however it bends or slants. Failing that, the root is
  // taken to be the point that's nearest the palm's center, and failing that too, where it was
  // begun.
  if figure.is_closed() {
    middle = middle_of_thin_loop(palm, figure) else middle_of_oval(palm, figure.path)
    if middle is not none { return middle }
  }

  from_its_ends(palm, figure.path)
}

// A label overrules the guess that a loop is too fat, so any stroke that fits is a finger.
fn labelled_finger(palm: Palm, figure: Figure) -> List<Point>? {
  claim (result is none) == (palm.misfit(figure) is not none)

  if palm.misfit(figure) is not none { return none }
  if figure.is_closed() {
    return middle_of_thin_loop(palm, figure)
      else middle_of_any_loop(palm, begun_at_base(palm, figure.path))
  }

  from_its_ends(palm, figure.path) else middle_of_any_loop(palm, palm.nearer_end_first(figure.path))
}

// A path that starts at the palm has its root there. If it stays out, it's a plain line, and is its
// own bones. If it comes back, it's an outline, and its root is between its two ends.
fn from_its_ends(palm: Palm, path: [Point]) -> List<Point>? {
  sprout = try palm.sprout(path)
  if sprout.comes_back { middle_of_sausage(palm, sprout) } else { sprout.line }
}
