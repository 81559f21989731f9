// Sorts a drawing's strokes into a palm, fingers and decorations.
import ./figure { Figure }
import ./finger { Finger }
import ./finger_line
import ./geometry { Point }
import ./lines
import ./palm { Palm }
import ./palm_choice { choose_palm }
import ./sketch { Stroke }

// A decoration sticks to a part that it comes this close to.
const sticking_range = 14.0

// A finger can carry a nail, a ring or a shoe, but nothing wider than this.
const largest_trinket = 90.0

pub type Mount = on_palm | on_bone(finger: Int, bone: Int) | towed
pub data Decoration { stroke: Int, ink: List<Point>, mount: Mount }

pub type Hand {
  pub readonly stroke_count: Int,
  pub readonly palm: Palm,
  pub readonly fingers: List<Finger>,
  pub readonly decorations: List<Decoration>,
}
  // Every stroke is exactly one body, finger or decoration.
  claim every stroke in 0..@stroke_count {
    parts_from(stroke, @fingers, @decorations) == if stroke == @palm.stroke { 0 } else { 1 }
  }
  // No part comes from nowhere.
  claim 1 + @fingers.size + @decorations.size == @stroke_count
  // A decoration on a bone that isn't there would never be drawn.
  claim every decoration in @decorations { is_there(decoration.mount, @fingers) }

spec fn is_there(mount: Mount, fingers: [Finger]) -> Bool {
  if mount is :on_bone(finger, bone) {
    0 <= finger < fingers.size and 0 <= bone < fingers[finger].bones.size
  }
}

// How many fingers and decorations were made of this stroke.
spec fn parts_from(stroke: Int, fingers: [Finger], decorations: [Decoration]) -> Int {
  fingers.count(it => it.stroke == stroke) + decorations.count(it => it.stroke == stroke)
}

// Any drawing makes a hand, unless it's blank.
pub fn Hand.of(strokes: [Stroke]) -> Hand? {
  claim (result is none) == strokes.is_empty()
  claim if result is some(hand) { hand.stroke_count == strokes.size }

  // The palm and the decorations keep all of their own strokes' ink.
  claim if result is some(hand) {
    is_ink_of(hand.palm.stroke, hand.palm.ink, strokes)
      and every part in hand.decorations { is_ink_of(part.stroke, part.ink, strokes) }
  }

  // The palm is labelled Palm if any stroke is, and otherwise unlabelled if any stroke is.
  claim if result is some(hand) { may_be_palm(strokes[hand.palm.stroke], strokes) }

  // No stroke that's labelled Decoration is a finger.
  claim if result is some(hand) {
    every part in hand.fingers {
      0 <= part.stroke < strokes.size and strokes[part.stroke].label != some(:decoration)
    }
  }

  // One that's labelled Finger is a decoration only if there's a reason to give.
  claim if result is some(hand) {
    every part in hand.decorations {
      if strokes[part.stroke].label == some(:finger) {
        hand.palm.misfit(Figure(part.ink)) is not none
      }
    }
  }

  figures = strokes.map(stroke => Figure(stroke.points()))
  body = try choose_palm(figures, palm_candidates(strokes))
  var fingers = List<Finger>(), loose = List<Decoration>()
  for stroke, figure in figures {
    invariant every other in 0..figures.size {
      parts_from(other, fingers, loose)
        == if other < stroke and other != body.stroke { 1 } else { 0 }
    }

    invariant fingers.size + loose.size == if body.stroke < stroke { stroke - 1 } else { stroke }

    if stroke == body.stroke { continue }
    if finger_line.of(body, figure, strokes[stroke].label) is some(line) {
      fingers.push(Finger(stroke, line))
    } else {
      loose.push(Decoration { stroke, ink: figure.ink, mount: :towed })
    }
  }

  Hand {
    stroke_count: strokes.size,
    decorations: mounted(loose, body, fingers),
    palm: body,
    fingers,
  }
}

spec fn may_be_palm(stroke: Stroke, strokes: [Stroke]) -> Bool {
  if any other in strokes { other.label == some(:palm) } {
    stroke.label == some(:palm)
  } else if any other in strokes { other.label is none } {
    stroke.label is none
  }
}

// The positions of the strokes that the palm is chosen from.
fn palm_candidates(strokes: [Stroke]) -> List<Int> {
  claim result.is_empty() == strokes.is_empty()
  claim every i in result { 0 <= i < strokes.size and may_be_palm(strokes[i], strokes) }

  all = List.filled_by(strokes.size, i => i)
  palms = all.filter(i => strokes[i].label == some(:palm))
  if not palms.is_empty() { return palms }
  unlabelled = all.filter(i => strokes[i].label is none)
  if unlabelled.is_empty() { all } else { unlabelled }
}

spec fn is_ink_of(stroke: Int, ink: [Point], strokes: [Stroke]) -> Bool {
  0 <= stroke < strokes.size
    and ink.size == strokes[stroke].dots.size
    and every i, dot in strokes[stroke].dots { identical(ink[i], dot.point()) }
}

fn mounted(loose: [Decoration], body: Palm, fingers: [Finger]) -> List<Decoration> {
  claim result.size == loose.size
  claim every i, part in result {
    part.stroke == loose[i].stroke
      and identical(part.ink, loose[i].ink)
      and is_there(part.mount, fingers)
  }

  claim every stroke: Int {
    parts_from(stroke, [], result) == parts_from(stroke, [], loose)
  }

  probes = loose.map(decoration => probes_along(decoration.ink))
  riders = riders_on_palm(loose, probes, body)
  var placed = List<Decoration>()
  for i, decoration in loose {
    mount = if riders.has(i) {
      Mount.on_palm
    } else {
      other_mount(decoration.ink, probes[i], fingers)
    }

    placed.push(Decoration { ..decoration, mount })
  }

  placed
}

// However long the ink is, it can't touch a part between two probes without one being in range.
fn probes_along(ink: [Point]) -> List<Point> {
  lines.spaced_evenly(ink, (lines.length(ink) / sticking_range).ceil().to_int_clamped(low: 24))
}

// The positions of the decorations that touch the palm, or touch another that rides there, as a
// bobble does its hat.
fn riders_on_palm(loose: [Decoration], probes: [List<Point>], body: Palm) -> Set<Int> {
  var unvisited = List
    .filled_by(loose.size, i => i)
    .filter(i => probes[i].any(point => body.distance_to(point) <= sticking_range))
  var riders = Set.of(unvisited)
  while unvisited.pop() is some(rider) {
    for i in 0..loose.size {
      if riders.has(i) or lines.gap(probes[i], loose[rider].ink) > sticking_range { continue }
      riders.add(i)
      unvisited.push(i)
    }
  }

  riders
}

fn other_mount(ink: [Point], probes: [Point], fingers: [Finger]) -> Mount {
  claim is_there(result, fingers)

  if lines.bounds(ink).longer_side() > largest_trinket { return :towed }
  nearest_bone(probes, fingers) else :towed
}

fn nearest_bone(probes: [Point], fingers: [Finger]) -> Mount? {
  claim if result is some(mount) { is_there(mount, fingers) }

  var nearest: Mount? = none, least = sticking_range
  for f, finger in fingers {
    for b, bone in finger.bones {
      distance = lines.gap(probes, bone.ink)
      if distance <= least { (nearest, least) = (Mount.on_bone(f, b), distance) }
    }
  }

  nearest
}

pub fn Hand.decorations_at(self, mount: Mount) -> List<Decoration> {
  @decorations.filter(decoration => decoration.mount == mount)
}

// The band round the palm and all that's stuck to it, which has to stay above the floor.
pub fn Hand.shell(self) -> List<Point> {
  ornaments = @decorations_at(:on_palm).flat_map(decoration => decoration.ink)
  lines.hull(@palm.ink + ornaments + @fingers.map(finger => finger.root()))
}
