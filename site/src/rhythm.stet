// When one finger is planted and lifted. Time is counted in whole ticks, so that a step's start is
// exactly the same number however it's reached.

// Every crawl repeats after this many ticks. Quicker hands get through them sooner.
pub const cycle = 12_000

// The finger is planted at `start` and stays down for `hold` ticks, once in every `period`.
pub data Rhythm { start: Int, hold: Int, period: Int }
  where 0 <= start < period and 0 < hold < period <= cycle and cycle % period == 0

// Ticks since the finger was last put down.
pub fn Rhythm.age(self, tick: Int) -> Int { (tick - @start).floor_mod(@period) }

pub fn Rhythm.is_planted(self, tick: Int) -> Bool { @age(tick) < @hold }

// The tick at which the finger was last put down.
pub fn Rhythm.planted_at(self, tick: Int) -> Int { tick - @age(tick) }

// A finger that's down at every tick of a stretch was put down just once for it.
pub proof fn one_planting(rhythm: Rhythm, from: Size, to: Size) {
  require from <= to, every tick in from..=to { rhythm.is_planted(tick) }

  claim rhythm.planted_at(to) == rhythm.planted_at(from)

  if from < to { one_planting(rhythm, from, to - 1) }
}

// How far a lifted finger is through its swing, from 0 to 1.
pub fn Rhythm.swing(self, tick: Int) -> F64 { F64(@age(tick) - @hold) / F64(@period - @hold) }

// The ticks of the first cycle at which the finger is put down.
pub fn Rhythm.plantings(self) -> List<Int> {
  claim every tick in result { 0 <= tick < cycle }

  List.filled_by(cycle / @period, i => @start + i * @period)
}

// The stretches of the first cycle for which the finger is down, each as its start and its end.
pub fn Rhythm.holds(self) -> List<(Int, Int)> {
  starts = [@start - @period].list() + @plantings()
  starts.map(tick => (max(tick, 0), min(tick + @hold, cycle))).filter(((from, to)) => from < to)
}

// How far a tick is through its cycle, from 0 to 1.
pub fn phase(tick: Int) -> F64 {
  claim 0.0 <= result <= 1.0

  F64(tick.floor_mod(cycle)) / F64(cycle)
}

// Every planting is one of the first cycle's, some whole cycles on.
pub proof fn plantings_repeat(rhythm: Rhythm, tick: Size) {
  claim rhythm.plantings().has(rhythm.planted_at(tick).floor_mod(cycle))

  (steps, per_cycle) = ((tick - rhythm.start).floor_div(rhythm.period), cycle / rhythm.period)
  (cycles, position) = (steps.floor_div(per_cycle), steps.floor_mod(per_cycle))
  first = rhythm.start + position * rhythm.period
  prove rhythm.plantings()[position] == first
}
