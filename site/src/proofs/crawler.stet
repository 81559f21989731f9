part of crawler

// While a finger is planted, the palm goes no further than that finger's footing is wide.
pub proof fn palm_keeps_pace(crawler: Crawler, step: Step, tick: Size) {
  require tick <= longest_proved_crawl, step.rhythm.is_planted(tick)
  require step.footing.is_in_range(), crawler.stride <= step.longest_stride(crawler.style)

  spec from = step.rhythm.planted_at(tick)
  claim is_on_the_way(
    crawler.travel(from),
    crawler.travel(tick),
    crawler.travel(from + step.rhythm.hold),
    step.footing.width,
  )

  (beat, style) = (step.rhythm, crawler.style)
  (down, up) = (beat.planted_at(tick), beat.planted_at(tick) + beat.hold)
  strides_never_fall(style, down, tick)

  // Nor has the palm passed the place where it will be when the finger is lifted.
  strides_never_fall(style, tick, up)
  plantings_repeat(beat, tick)
  carrying_repeats(beat, style, down)
  strides_scale(
    style.strides(down),
    style.strides(tick),
    style.strides(up),
    carried(beat, style, down.floor_mod(cycle)),
    most_carried(beat, style),
    crawler.stride,
    step.footing.width,
  )
}

pub spec fn is_on_the_way(from: F64, now: F64, to: F64, furthest: F64) -> Bool {
  from.abs() <= 4.2e10
    and now.abs() <= 4.2e10
    and to.abs() <= 4.2e10
    and from - 2e-4 <= now <= to + 2e-4
    and to - from <= furthest + 2e-4
}

proof fn carrying_repeats(beat: Rhythm, style: Style, down: Int) {
  require -cycle <= down <= longest_proved_crawl

  claim carried(beat, style, down) <= carried(beat, style, down.floor_mod(cycle)) + 1e-10

  (first, cycles) = (down.floor_mod(cycle), down.floor_div(cycle))
  extra = (first + beat.hold).floor_div(cycle)
  prove (down + beat.hold).floor_mod(cycle) == (first + beat.hold).floor_mod(cycle)
  prove (down + beat.hold).floor_div(cycle) == cycles + extra
  prove first.floor_mod(cycle) == first and first.floor_div(cycle) == 0
  whole_cycles_cancel(
    cycles,
    cycles + extra,
    extra,
    style.progress(phase(down)),
    style.progress(phase(down + beat.hold)),
  )
}

proof fn whole_cycles_cancel(from: Int, to: Int, extra: Int, first: F64, second: F64) {
  require -1 <= from <= 100_000,
    0 <= extra <= 1,
    to == from + extra,
    is_share(first),
    is_share(second)

  claim (F64(to) + second) - (F64(from) + first) <= (F64(extra) + second) - (F64(0) + first) + 1e-10
}

proof fn strides_scale(
  from: F64,
  now: F64,
  to: F64,
  made: F64,
  most: F64,
  stride: F64,
  width: F64,
) {
  require from.abs() <= 100_010.0, now.abs() <= 100_010.0, to.abs() <= 100_010.0, made.abs() <= 5.0
  require from <= now + 2e-10, now <= to + 2e-10, to - from <= made + 1e-10, made <= most
  require 0.05 <= most <= 5.0, 0.0 <= width <= 2e4, 0.0 <= stride <= 4.1e5, stride <= width / most

  claim is_on_the_way(stride * from, stride * now, stride * to, width)
}

// The longest finger that treads is the one that any small finger has been measured against.
proof fn only_the_small_trail(legs: [Leg], held: Stance, longest: F64) {
  require longest == 0.0 or any big in legs {
    big.step is not none and identical(big.limb.finger.length(), longest)
  }

  require 0.0 <= longest <= 9000.0
  require every leg in legs {
    if deserves_step(leg.limb.finger, held) and leg.step is none { not keeps_up(leg.limb, longest) }
  }

  claim every leg in legs {
    if deserves_step(leg.limb.finger, held) and leg.step is none {
      any big in legs {
        big.step is not none and big.limb.finger.length() > 3.0 * leg.limb.finger.length()
      }
    }
  }

  prove every leg in legs {
    keeps_up(leg.limb, longest) or longest > 3.0 * leg.limb.finger.length()
  }
}
