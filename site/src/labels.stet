// Picks the stroke that's been tapped, and changes its label.
import ./geometry { Point }
import ./lines
import ./sketch { Label, Stroke }

pub const labelling_range = 14.0

// The position of the nearest stroke that's in range, or the latest in a tie.
pub fn stroke_at(strokes: [Stroke], tap: Point) -> Int? {
  distances = strokes.map(stroke => lines.distance_to_line(tap, stroke.points()))
  least = min(try distances.min(), labelling_range)
  distances.find_last_where(distance => distance <= least + lines.rounding)
}

pub fn relabelled(strokes: [Stroke], at: Int, label: Label?) -> List<Stroke> {
  require 0 <= at < strokes.size

  // No ink changes, and the stroke gets its label.
  claim result.size == strokes.size and every i, stroke in result { stroke.dots == strokes[i].dots }
  claim result[at].label == label

  // The others keep theirs, except that a new palm leaves no other.
  claim every i, before in strokes {
    if i != at {
      result[i].label
        == if label == some(:palm) and before.label == some(:palm) { none } else { before.label }
    }
  }

  var changed = strokes.list()
  for edit stroke in changed {
    if label == some(:palm) and stroke.label == label { stroke.label = none }
  }

  changed[at].label = label
  changed
}
