// Draws a hand as a robot, with the floor at y = 0. Each part keeps the shape that it has on the
// board, and all that changes from frame to frame is its transform.
import ./crawler { Crawler }
import ./figure { Figure }
import ./geometry { Point, Turn }
import ./hand { Decoration, Hand }
import ./lines
import ./pose { Pose }
import ./stance { skateboard_height, skateboard_nose, skateboard_reach }
import ./svg
import ./towing

const pad_radius = 10.0
const pad_outline = 4.0

// How far a fingertip is drawn beyond the end of its bone.
pub const fingertip_radius = pad_radius + pad_outline / 2.0

pub view Robot(crawler: Frozen<Crawler>, tick: Size) {
  live posed = Pose.of(crawler.value, tick)

  <g class="robot">
    <Trailers crawler={crawler} tick={tick} hitch={@posed.body.apply(crawler.hand.palm.center)}/>
    if crawler.style == :skate {
      <Skateboard x={crawler.travel(tick)} reach={skateboard_reach(crawler.hand)}/>
    }
    <g class="body" transform={svg.transform(@posed.body)}>
      <Body crawler={crawler}/>
    </g>
    for f, chain in @posed.fingers key f {
      <g
        class="finger tint-{svg.tint(f)}"
        class.planted={crawler.legs[f].is_planted(tick)}
        class.idle={crawler.legs[f].step is none}
      >
        for b in 0..chain.turns.size {
          <g transform={svg.transform(chain.placement(b, crawler.hand.fingers[f].bones[b]))}>
            <BonePart crawler={crawler} finger={f} position={b}/>
          </g>
        }
      </g>
    }
  </g>
}

view Body(crawler: Frozen<Crawler>) {
  live hand = crawler.hand
  live ornaments = @hand.decorations_at(:on_palm)

  // A bracket reaches out from behind the palm to any finger that stops short of it.
  for i, finger in @hand.fingers key i {
    <path class="bracket" d={svg.path([finger.root(), bracket_end(@hand, finger.root())])}/>
  }
  <path class="plate" d={svg.path(@hand.palm.outline)}/>
  <path class="ink" d={svg.path(@hand.palm.ink)}/>
  for i, ornament in @ornaments key i {
    <Ornament decoration={ornament} is_eye={is_eye(@hand, ornament)} tilt={crawler.stance.tilt}/>
  }

  // A hand that wasn't given a face gets a lens, to see where it's going.
  if not @ornaments.any(ornament => is_on_face(@hand, ornament)) {
    radius = (@hand.palm.radius * 0.27).clamp(6.0, 22.0)
    <circle class="lens" cx={@hand.palm.center.x} cy={@hand.palm.center.y} r={radius}/>
    <Pupil center={@hand.palm.center} radius={radius} tilt={crawler.stance.tilt}/>
  }
}

fn bracket_end(hand: Hand, root: Point) -> Point {
  if hand.palm.distance_to(root) == 0.0 { return root }
  lines.spaced_evenly(hand.palm.outline, 100).min_by(point => point.distance_to(root)) else root
}

fn is_on_face(hand: Hand, decoration: Decoration) -> Bool {
  hand.palm.distance_to(lines.bounds(decoration.ink).center()) == 0.0
}

// A round loop on the face is an eye.
fn is_eye(hand: Hand, decoration: Decoration) -> Bool {
  box = lines.bounds(decoration.ink)
  is_round = min(box.width(), box.height()) > 0.6 * box.longer_side()
  is_round and Figure(decoration.ink).is_loop() and is_on_face(hand, decoration)
}

view Ornament(decoration: Decoration, is_eye: Bool = false, tilt: F64 = 0.0) {
  <path
    class="ink ornament"
    class.solid={Figure(decoration.ink).is_loop()}
    class.eye={is_eye}
    d={svg.path(decoration.ink)}
  />
  if is_eye {
    box = lines.bounds(decoration.ink)
    <Pupil center={box.center()} radius={min(box.width(), box.height()) / 2.0} tilt={tilt}/>
  }
}

// A pupil looks toward the workbench, whichever way up the hand is.
view Pupil(center: Point, radius: F64, tilt: F64) {
  live at = center + Turn.by(tilt).undo(Point(radius * 0.3, 0.0))

  <circle class="pupil" cx={@at.x} cy={@at.y} r={radius * 0.42}/>
}

view BonePart(crawler: Frozen<Crawler>, finger: Int, position: Int) {
  live bones = crawler.hand.fingers[finger].bones
  live bone = @bones[position]

  <path class="bone-edge" d={svg.path(@bone.ink)}/>
  <path class="bone" d={svg.path(@bone.ink)}/>
  <circle class="rivet" cx={@bone.from.x} cy={@bone.from.y} r="9"/>
  <circle class="pin" cx={@bone.from.x} cy={@bone.from.y} r="2.5"/>
  if position == @bones.size - 1 {
    <circle class="pad" cx={@bone.to.x} cy={@bone.to.y} r={pad_radius} stroke-width={pad_outline}/>
  }
  for i, trinket in crawler.hand.decorations_at(:on_bone(finger, position)) key i {
    <Ornament decoration={trinket}/>
  }
}

view Trailers(crawler: Frozen<Crawler>, tick: Size, hitch: Point) {
  live towed = crawler.hand.decorations_at(:towed)
  live trailers = towing.trailers(crawler.value, tick)

  if not @towed.is_empty() {
    <path class="string" d={svg.path([hitch].list() + @trailers.map(trailer => trailer.knot))}/>
  }
  for i, decoration in @towed key i {
    <g class="trailer" transform={svg.transform(@trailers[i].placement)}>
      <Ornament decoration={decoration}/>
    </g>
  }
}

view Skateboard(x: F64, reach: F64) {
  live deck = 6.0 - skateboard_height
  live shape =
    "M {-reach - skateboard_nose} {@deck - 9.0} L {-reach} {@deck} H {reach} l {skateboard_nose} -9"

  <g class="skateboard" transform="translate({x} 0)">
    <path class="bone-edge" d={@shape}/>
    <path class="deck" d={@shape}/>
    for side in [-1, 1] {
      <g transform="translate({F64(side) * reach * 0.65} -10) rotate({(x / 11.0).to_degrees()})">
        <circle class="rivet" r="11"/>
        <path class="ink" d="M -4 0 H 4"/>
      </g>
    }
  </g>
}
