// What a finger can do differently, if moving as it was drawn would sink a knuckle in the floor.

// A finger curls as it was drawn or the other way, or else arches up at its middle knuckle alone.
pub type Bend = as_drawn | flipped | arched

// A finger that treads keeps to a share of its footing, at the end that's near its root or far.
pub data Remedy { bend: Bend, share: F64 = 1.0, is_near: Bool = false } where 0.0 < share <= 1.0

// These are tried in order. A finger gives up a little of its step before it loses its looks, but
// not a lot, since that slows the whole hand. The last can't dig in, as it leaves the finger nearly
// straight, and arched up between two ends that are no lower than the floor.
pub const for_treading: List<Remedy> =
  curls([1.0, 0.8, 0.6]) + arches([1.0, 0.8, 0.6, 0.45, 0.3, 0.15, 0.05])

// A bone that bulges is steepest when its tip is near the root, so its finger tries arching there
// too.
pub const for_bulging: List<Remedy> = (
  for_treading + [0.6, 0.3].map(share => Remedy { bend: :arched, share, is_near: true })
).sorted_by(remedy => (remedy.bend == :arched, -remedy.share))

// A finger that trails has no footing. With any of these, it's swept back.
pub const for_trailing: List<Remedy> = Bend.all.map(bend => Remedy { bend })

fn curls(shares: [F64]) -> List<Remedy> {
  var found = List<Remedy>()
  for share in shares {
    for bend in [Bend.as_drawn, :flipped] {
      found.push(Remedy { bend, share })
      if share < 1.0 { found.push(Remedy { bend, share, is_near: true }) }
    }
  }

  found
}

fn arches(shares: [F64]) -> List<Remedy> { shares.map(share => Remedy { bend: :arched, share }) }
