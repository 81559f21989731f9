part of gait

// The palm never goes backward. Ticks are limited so that floats still tell strides apart.
pub proof fn strides_never_fall(style: Style, early: Int, late: Int) {
  require -2_000_000_000 <= early <= late <= 2_000_000_000

  claim style.strides(early) <= style.strides(late) + 2e-10

  (from, to) = (early.floor_div(cycle), late.floor_div(cycle))
  if from == to {
    prove early.floor_mod(cycle) <= late.floor_mod(cycle)
    prove phase(early) <= phase(late) by { cases early == late }
    progress_never_falls(style, phase(early), phase(late))
  }

  sums_keep_order(from, to, style.progress(phase(early)), style.progress(phase(late)))
}

proof fn sums_keep_order(from: Int, to: Int, first: F64, second: F64) {
  require -200_000 <= from <= to <= 200_000, is_share(first), is_share(second)
  require from < to or first <= second + 1e-12

  claim F64(from) + first <= F64(to) + second + 2e-10
}

proof fn progress_never_falls(style: Style, early: F64, late: F64) {
  require 0.0 <= early <= late <= 1.0

  claim style.progress(early) <= style.progress(late) + 1e-12

  if style != :heave { surging_never_falls(early, late, style.surge) }
}

proof fn surging_never_falls(early: F64, late: F64, surge: F64) {
  require 0.0 <= early <= late <= 1.0, 0.0 <= surge <= 0.7

  claim early - surge * lag(early) <= late - surge * lag(late) + 1e-12

  sum = early + late
  humps = early * (1.0 - early) + late * (1.0 - late)
  prove -1e-14 <= humps <= sum - sum * sum / 2.0 + 1e-14
  slope = 5.0 * humps * (1.0 - sum)

  // That's how fast the lag grows between the two moments.
  prove (lag(late) - lag(early) - slope * (late - early)).abs() <= 1e-13
  gentle_lag_is_outrun(early, late, surge, lag(early), lag(late), slope)
}

proof fn gentle_lag_is_outrun(early: F64, late: F64, surge: F64, from: F64, to: F64, slope: F64) {
  require 0.0 <= early <= late <= 1.0, 0.0 <= surge <= 0.7, from.abs() <= 6.0, to.abs() <= 6.0
  require -6.0 <= slope <= 1.3, (to - from - slope * (late - early)).abs() <= 1e-13

  claim early - surge * from <= late - surge * to + 1e-12

  prove to - from <= 1.3 * (late - early) + 2e-13
}
