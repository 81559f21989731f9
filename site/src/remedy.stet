// What a finger can do differently, if a rehearsal finds that its knuckles or its ink would sink in
// the floor, and the order in which it tries those remedies.

// A finger flexes as it was drawn or the other way, or else arches up at its middle knuckle alone.
pub type Bend = as_drawn | flipped | arched

// A finger that treads keeps to a share of its footing, at the end that's near its root or far.
pub data Remedy { bend: Bend, share: F64 = 1.0, is_near: Bool = false } where 0.0 < share <= 1.0

// These are tried in order. A finger gives up a little of its step before it loses its looks, but
// not a lot, since that slows the whole hand. The last can't dig in, as it leaves the finger nearly
// straight, and arched up between two ends that are no lower than the floor.
const for_treading: List<Remedy> =
  flexes([1.0, 0.8, 0.6]) + arches([1.0, 0.8, 0.6, 0.45, 0.3, 0.15, 0.05])

// A bone that bulges is steepest when its tip is near the root, so its finger tries arching there
// too.
const for_bulging: List<Remedy> = (
  for_treading + [0.6, 0.3].map(share => Remedy { bend: :arched, share, is_near: true })
).sorted_by(remedy => (remedy.bend == :arched, -remedy.share))

// A finger that trails has no footing. With any of these, it's swept back.
const for_trailing: List<Remedy> = Bend.all.map(bend => Remedy { bend })

fn flexes(shares: [F64]) -> List<Remedy> {
  var found = List<Remedy>()
  for share in shares {
    for bend in [Bend.as_drawn, :flipped] {
      found.push(Remedy { bend, share })
      if share < 1.0 { found.push(Remedy { bend, share, is_near: true }) }
    }
  }

  found
}

fn arches(shares: [F64]) -> List<Remedy> { shares.map(share => Remedy { bend: :arched, share }) }

// What has to be kept out of the floor.
pub type Concern = knuckles | knuckles_and_ink

// One finger's way through its remedies. It begins with none, and moves on each time that it digs
// in.
pub type Search { treads: Bool, pub readonly concern: Concern, tried: Size = 0 }

pub fn Search.new(treads: Bool, concern: Concern) -> Search { Search { treads, concern } }

fn Search.remedies(self) -> [Remedy] {
  if not @treads {
    for_trailing
  } else if @concern == :knuckles {
    for_treading
  } else {
    for_bulging
  }
}

// The remedy that the finger has come to.
pub fn Search.remedy(self) -> Remedy? {
  if @tried == 0 { none } else { @remedies()[@tried - 1] }
}

fn Search.is_at_last_remedy(self) -> Bool { @tried == @remedies().size }

// Whether there's nothing left to try, so that the finger keeps its last remedy.
pub fn Search.is_over(self) -> Bool { @concern == :knuckles and @is_at_last_remedy() }

// If no remedy keeps a finger's ink clear, as with a spiral, it starts again and minds just its
// knuckles. That way it doesn't give up its stride for nothing.
pub fn Search.move_on(edit self) {
  require not @is_over()

  if @is_at_last_remedy() { self = Search(@treads, :knuckles) } else { @tried += 1 }
}
