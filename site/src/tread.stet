// How a finger bends as it treads, and the part of its footing that it keeps to.
//
// Every finger begins with a first guess, which is cheap, and looks only at its knuckles with the
// hand at rest. It's there for looks, and avoids even a dip that a rehearsal would allow. If a
// rehearsal finds that the finger digs in all the same, a remedy takes the guess's place. So a
// remedy starts from the finger as it was drawn, and from its whole footing.
import ./geometry { Point }
import ./limb { Limb, has_same_reach }
import ./remedy { Remedy }
import ./stance { Footing, Stance }

pub fn tread(limb: Limb, held: Stance, footing: Footing, chosen: Remedy?) -> (Limb, Footing) {
  claim has_same_reach(result.0, limb)
  claim if footing.is_in_range() and footing.middle.abs() <= 5e4 { is_part_of(result.1, footing) }

  remedy = chosen else {
    bent = if guesses_flipped(limb, held, footing) { limb.flipped() } else { limb }
    return (bent, guessed_part(footing, bent, held))
  }

  points_ahead = footing.middle >= held.place(limb.finger.root()).x
  part = end_of(footing, remedy.share, is_front: points_ahead != remedy.is_near)
  (limb.bent(remedy.bend, points_ahead), part)
}

pub spec fn is_part_of(part: Footing, whole: Footing) -> Bool {
  part.is_in_range()
    and whole.is_in_range()
    and (part.middle - whole.middle).abs() + part.width / 2.0 <= whole.width / 2.0 + 1e-6
}

fn end_of(footing: Footing, share: F64, is_front: Bool) -> Footing {
  proved require 0.0 <= share <= 1.0

  claim if footing.is_in_range() and footing.middle.abs() <= 5e4 { is_part_of(result, footing) }

  width = footing.width * share
  shift = (footing.width - width) / 2.0
  Footing { middle: if is_front { footing.middle + shift } else { footing.middle - shift }, width }
}

// The first guess is that a finger bends as it was drawn, unless that would push a knuckle into the
// floor. One that was drawn straight bends whichever way holds its knuckles higher.
fn guesses_flipped(limb: Limb, held: Stance, footing: Footing) -> Bool {
  lowest = lowest_knuckle(limb, held, footing)
  is_free = lowest > 0.0 or limb.finger.bends().all(bend => bend.abs() < 0.3)
  is_free and lowest_knuckle(limb.flipped(), held, footing) < lowest
}

// If a knuckle would still dig in, the guess keeps the finger to the better end of its footing.
fn guessed_part(footing: Footing, limb: Limb, held: Stance) -> Footing {
  claim if footing.is_in_range() and footing.middle.abs() <= 5e4 { is_part_of(result, footing) }

  if lowest_knuckle(limb, held, footing) <= 0.0 { return footing }
  ends = [false, true].map(is_front => end_of(footing, 0.6, is_front))
  ends.min_by(end => lowest_knuckle(limb, held, end)) else footing
}

// How far below the floor any knuckle goes, with the tip at a footing's ends and its middle.
fn lowest_knuckle(limb: Limb, held: Stance, footing: Footing) -> F64 {
  var lowest = F64.min_value()
  for share in [-0.5, 0.0, 0.5] {
    tip = Point(footing.middle + footing.width * share, 0.0)
    joints = limb.reach(held.place(limb.finger.root()), tip).joints
    for knuckle in joints[1..joints.size - 1] { lowest = max(lowest, knuckle.y) }
  }

  lowest
}
