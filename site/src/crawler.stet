// Puts a hand, its stance and its gait together into a whole plan for crawling.
import ./gait { Style, Walker, choose_style, is_share, lifts_to_jump, strides_never_fall }
import ./hand { Hand }
import ./limb { Limb }
import ./rehearsal { digs_in }
import ./remedy { Remedy, Search }
import ./rhythm { Rhythm, cycle, phase, plantings_repeat }
import ./sketch { Stroke }
import ./stance { Footing, Stance, choose, deserves_step, keeps_up }
import ./tread { is_part_of, tread }

part proofs/crawler

// Floats get coarser as a hand gets further, so some proofs stop after this many ticks.
pub const longest_proved_crawl = 100_000 * cycle

const skating_stride = 130.0

// A hand with a tiny stride steps faster, to go this many units a second and not hold up the rest.
const least_speed = 90.0
const shortest_cycle_seconds = 0.25

// When a finger treads, and where.
pub data Step { rhythm: Rhythm, footing: Footing }

// A finger with no step is dragged along. If it's too small to keep up, or needs a remedy, it's
// pressed against the floor. So it's swept back, or it could flop to each side of its root in turn.
pub data Leg { limb: Limb, step: Step?, is_swept_back: Bool = false }

pub fn Leg.is_planted(self, tick: Int) -> Bool {
  @step is some(step) and step.rhythm.is_planted(tick)
}

pub type Crawler {
  pub readonly hand: Hand,
  pub readonly stance: Stance,
  pub readonly style: Style,
  pub readonly legs: List<Leg>,
  pub readonly stride: F64,
  pub readonly cycle_seconds: F64,
}
  claim @legs.size == @hand.fingers.size
  claim every i, leg in @legs { identical(leg.limb.finger, @hand.fingers[i]) }
  // A finger too short to reach the floor is never given a step.
  claim every leg in @legs {
    if @stance.is_too_short(leg.limb.finger) { leg.step is none }
  }
  // One that's long enough always is, unless it's less than a third as long as one that treads.
  claim every leg in @legs {
    if deserves_step(leg.limb.finger, @stance) and leg.step is none {
      any big in @legs {
        big.step is not none and big.limb.finger.length() > 3.0 * leg.limb.finger.length()
      }
    }
  }
  // No finger that treads is held back by one that's less than a third as long, but for rounding.
  claim every small in @legs {
    every big in @legs {
      if small.step is not none and big.step is not none {
        big.limb.finger.length() <= 3.0 * small.limb.finger.length() + 1e-6
      }
    }
  }
  // Each step is one that its finger can hold for as long as it's planted.
  claim 0.0 <= @stride <= 4.1e5
  claim every leg in @legs { treads_in_reach(leg, @stance, @style) }
  claim every leg in @legs {
    if leg.step is some(step) { @stride <= step.longest_stride(@style) }
  }

pub spec fn treads_in_reach(leg: Leg, held: Stance, style: Style) -> Bool {
  if leg.step is some(step) {
    lifts_to_jump(step.rhythm, style)
      and held.footing(leg.limb) is some(whole)
      and is_part_of(step.footing, whole)
  }
}

pub fn Crawler.of(strokes: [Stroke]) -> Crawler? {
  claim (result is none) == strokes.is_empty()
  claim if result is some(crawler) { identical(Hand.of(strokes), some(crawler.hand)) }

  Crawler(try Hand.of(strokes))
}

// Plans a crawl and rehearses it. Each finger that digs in moves on to its next remedy, and the
// crawl is planned again, until every finger keeps clear or has nothing left to try.
pub fn Crawler.new(hand: Hand) -> Crawler {
  claim identical(result.hand, hand)

  all = List.filled_by(hand.fingers.size, i => i)
  var plan = Crawler.planned(hand, List<Remedy?>.filled(all.size, none))
  var searches = plan.legs.map(leg => leg.begin_search()), watched = all
  loop {
    diggers = watched.filter(
      i => not searches[i].is_over() and digs_in(plan, plan.legs[i], searches[i].concern)
    )
    if not diggers.is_empty() {
      for i in diggers { searches[i].move_on() }
      plan = Crawler.planned(hand, searches.map(search => search.remedy()))
      watched = diggers
    } else if watched != all {
      // A remedy may change the stride, so all the fingers are watched again once these keep clear.
      watched = all
    } else {
      return plan
    }
  }
}

// No remedy changes whether a finger treads, so one search lasts it through every plan.
fn Leg.begin_search(self) -> Search {
  has_bulge = @limb.finger.bones.any(bone => bone.bulges())
  Search(@step is not none, if has_bulge { :knuckles_and_ink } else { :knuckles })
}

fn Crawler.planned(take hand: Hand, remedies: [Remedy?]) -> Crawler {
  claim identical(result.hand, old hand)

  limbs = hand.fingers.map(finger => Limb(finger))
  held = choose(hand, limbs)
  longest = held.longest_treader(limbs)
  walkers = limbs.filter(limb => keeps_up(limb, longest)).filter_map(limb => as_walker(limb, held))
  style = choose_style(held.posture, walkers)
  legs = give_steps(limbs, remedies, held, longest, style, walkers)
  prove longest == 0.0 or any i, leg in legs {
    leg.step is not none and identical(limbs[i].longest, longest)
  }

  prove every i, leg in legs { identical(leg.limb.finger.length(), limbs[i].longest) }
  proof only_the_small_trail(legs, held, longest)
  stride = legs.filter_map(leg => leg.step?.longest_stride(style)).min() else skating_stride
  cycle_seconds =
    max(min(style.cycle_seconds(walkers), stride / least_speed), shortest_cycle_seconds)
  Crawler { hand, stance: held, style, legs, stride, cycle_seconds }
}

fn as_walker(limb: Limb, held: Stance) -> Walker? {
  footing = try held.footing(limb)
  Walker { length: limb.longest, is_crooked: limb.finger.is_crooked(), place: footing.middle }
}

fn give_steps(
  limbs: [Limb],
  remedies: [Remedy?],
  held: Stance,
  longest: F64,
  style: Style,
  walkers: [Walker],
) -> List<Leg> {
  claim result.size == limbs.size
  claim every i, leg in result { identical(leg.limb.finger, limbs[i].finger) }
  claim every leg in result {
    if held.is_too_short(leg.limb.finger) { leg.step is none }
  }

  claim every i, leg in result {
    (leg.step is none) == (held.footing(limbs[i]) is none or not keeps_up(limbs[i], longest))
  }

  claim every leg in result { treads_in_reach(leg, held, style) }

  var legs = List<Leg>(), walkers_done = 0
  for i, limb in limbs {
    if keeps_up(limb, longest) and held.footing(limb) is some(footing) {
      (bent, part) = tread(limb, held, footing, remedies[i])
      beat = style.rhythm(walkers, walkers_done)
      legs.push(Leg { limb: bent, step: Step { rhythm: beat, footing: part } })
      walkers_done += 1
    } else if remedies[i] is some(remedy) {
      bent = limb.bent(remedy.bend, points_ahead: false)
      legs.push(Leg { limb: bent, step: none, is_swept_back: true })
    } else {
      legs.push(Leg { limb, step: none, is_swept_back: held.footing(limb) is not none })
    }
  }

  legs
}

// The longest stride that never carries the palm out of this finger's reach while it's planted.
pub fn Step.longest_stride(self, style: Style) -> F64 {
  claim if @footing.is_in_range() { 0.0 <= result <= 4.1e5 }

  @footing.width / most_carried(@rhythm, style)
}

// The most of a stride that the palm makes during one planting. That's never under a twentieth.
fn most_carried(beat: Rhythm, style: Style) -> F64 {
  claim 0.05 <= result <= 5.0
  claim every tick in beat.plantings() { carried(beat, style, tick) <= result }

  var most = 0.05
  for tick in beat.plantings() { most = max(most, carried(beat, style, tick)) }

  most
}

fn carried(beat: Rhythm, style: Style, planted_at: Int) -> F64 {
  claim if 0 <= planted_at < cycle { result.abs() <= 5.0 }

  style.strides(planted_at + beat.hold) - style.strides(planted_at)
}

// How far the palm has gone by this tick.
pub fn Crawler.travel(self, tick: Int) -> F64 {
  claim if 0 <= tick <= longest_proved_crawl { result.abs() <= 4.2e10 }

  @stride * @style.strides(tick)
}

// In the board's units a second.
pub fn Crawler.speed(self) -> F64 { @stride / @cycle_seconds }

pub fn Crawler.ticks_in(self, seconds: F64) -> Int {
  (seconds / @cycle_seconds * F64(cycle)).round().to_int_clamped(low: 0)
}

// The fingers' positions in the order that they're put down, grouped if they land together.
pub fn Crawler.step_order(self) -> List<List<Int>> {
  var landings = List<(Int, Int)>()
  for position, leg in @legs {
    step = leg.step else continue
    for tick in step.rhythm.plantings() { landings.push((tick, position)) }
  }

  landings.sort()
  landings.chunks_by(it => it.0).map(together => together.map(it => it.1))
}
