// Measures the room that a crawling hand takes up above the floor, so that a picture can fit it.
import ./crawler { Crawler }
import ./geometry { Point }
import ./lines { Bounds }
import ./pose
import ./rhythm { cycle }
import ./stance { skateboard_nose, skateboard_reach }
import ./towing

// Each part is looked at this often, and more closely wherever it moves fast.
const ticks_between_looks = cycle / 16

// What the room is measured from. That's the floor below the palm, or below a camera that keeps an
// even pace, and so lets a hand that lurches get ahead of it or fall behind.
pub type Origin = palm | camera

// How far it has gone along the floor by this tick.
pub fn Origin.travel(self, crawler: Crawler, tick: Size) -> F64 {
  match self {
    :palm => crawler.travel(tick)
    :camera => crawler.stride * F64(tick) / F64(cycle)
  }
}

// The room for a hand, and all that rides on it or is towed, through the whole of its crawl.
pub fn room_for(crawler: Crawler, origin: Origin = :palm) -> Bounds {
  // Even a dot needs some room.
  var seen: List<Point> = [Point(-60.0, 0.0), Point(60.0, -60.0)]
  if crawler.style == :skate {
    nose = skateboard_reach(crawler.hand) + skateboard_nose
    seen += [Point(-nose, 0.0), Point(nose, 0.0)]
  }

  shell = crawler.hand.shell()
  towed = crawler.hand.decorations_at(:towed).map(decoration => lines.hull(decoration.ink))
  seen += sweep(crawler, origin, 30.0, tick => {
    body = pose.place_body(crawler, tick)
    var points = shell.map(point => body.apply(point))
    for i, trailer in towing.trailers(crawler, tick) {
      points += towed[i].map(point => trailer.placement.apply(point))
    }

    points
  })

  for f, leg in crawler.legs {
    bones = leg.limb.finger.bones
    outlines = List.filled_by(bones.size, b => {
      trinkets = crawler.hand.decorations_at(:on_bone(f, b))
      lines.hull(bones[b].ink + trinkets.flat_map(trinket => trinket.ink))
    })

    // A long finger is drawn smaller, so it can be followed less closely.
    seen += sweep(crawler, origin, max(leg.limb.longest / 4.0, 30.0), tick => {
      chain = pose.place_finger(crawler, leg, pose.place_body(crawler, tick), tick)
      var points = List<Point>()
      for b, outline in outlines {
        placement = chain.placement(b, bones[b])
        points += outline.map(point => placement.apply(point))
      }

      points
    })
  }

  Bounds { ..lines.bounds(seen), bottom: 0.0 }
}

// The corners of the boxes round some points through a cycle. It looks again between any two looks
// for which a point has moved further than `longest_move`.
fn sweep(
  crawler: Crawler,
  origin: Origin,
  longest_move: F64,
  points_at: fn(Size) -> List<Point>,
) -> List<Point> {
  var corners = List<Point>(), last = List<Point>(), last_tick: Size = 0, gap: Size = 0
  while last_tick < cycle {
    tick = min(last_tick + gap, cycle)
    points = lines.relative_to(points_at(tick), Point(origin.travel(crawler, tick), 0.0))
    box = lines.bounds(points)
    corners += [Point(box.left, box.top), Point(box.right, box.bottom)]
    if gap > 1 and lines.furthest_move(last, points) > longest_move {
      gap /= 2
    } else {
      (last, last_tick) = (points, tick)
      gap = if gap == 0 { ticks_between_looks } else { min(gap * 2, ticks_between_looks) }
    }
  }

  corners
}
