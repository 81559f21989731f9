// A browser draws coarsely far from the origin, so the hand on the treadmill starts over now and
// then. The camera goes back with it and the belt rolls on, so that nobody can tell.
import ./crawler { longest_proved_crawl }
import ./rhythm { Rhythm, cycle }

pub const longest_run = 1000 * cycle

// The tick at which to pose the hand, once the belt has been running for `elapsed` ticks.
pub fn tick_in_run(elapsed: Size) -> Size {
  claim result < longest_run <= longest_proved_crawl

  // Starting over skips nothing of the palm's cycle, or of any finger's step.
  claim result % cycle == elapsed % cycle
  claim every beat: Rhythm { beat.age(result) == beat.age(elapsed) }

  elapsed % longest_run
}
