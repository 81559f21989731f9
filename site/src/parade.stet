// The parade across the workshop floor. Hands come in from the left in three lanes, go in under the
// workbench, and then line up to do it again. The floor runs from x = -width to x = 0.
import ./worker { Worker }

// A hand has arrived once all of it is behind the front of the workbench, which starts here.
pub const bench_front = -200.0

// A hand starts to slow down when it's this close to the one ahead.
const following_gap = 50.0

const seconds_between_entries = 2.8

pub table Lane | floor: F64 | headroom: F64 | largest_scale: F64 {
  back         | 212.0      | 82.0          | 0.32
  middle       | 246.0      | 100.0         | 0.38
  front        | 281.0      | 118.0         | 0.44
}

// A hand on the floor. Its place follows from its own tick, so holding one back slows its whole
// crawl, and never slides its fingertips.
pub data Marcher { worker: Worker, lane: Lane, scale: F64, start: F64, tick: Size = 0 }

pub fn Marcher.x(self) -> F64 { @start + @worker.crawler.travel(@tick) * @scale }
fn Marcher.nose(self) -> F64 { @x() + @worker.room.right * @scale }
fn Marcher.tail(self) -> F64 { @x() + @worker.room.left * @scale }

pub type Parade {
  // In the order that they came in, which nobody in a lane can change.
  pub readonly marchers: List<Marcher> = [],
  pub readonly arrivals: Int = 0,
  pub readonly last_arrival: Worker? = none,
  waiting: List<Worker> = [],
  seconds_to_next_entry: F64 = 0.0,
}

// A parade that's already under way, with its leader in sight of the workbench.
pub fn Parade.new(crew: [Worker], width: F64) -> Parade {
  var parade = Parade { waiting: crew.list() }
  for _ in 0..200 {
    if parade.marchers.any(marcher => marcher.nose() > bench_front - 110.0) { break }
    parade.advance(0.1, width)
  }

  parade
}

// Lets go of hands that have left the crew. New ones go to the head of the line.
pub fn Parade.call_roll(edit self, crew: [Worker]) {
  ids = crew.map(worker => worker.id)
  @marchers.retain(marcher => ids.has(marcher.worker.id))
  @waiting.retain(worker => ids.has(worker.id))
  if @last_arrival is some(worker) and not ids.has(worker.id) { @last_arrival = none }

  present = @ids()
  newcomers = crew.filter(worker => not present.has(worker.id))
  if not newcomers.is_empty() { @seconds_to_next_entry = 0.0 }
  @waiting = newcomers + @waiting
}

fn Parade.ids(self) -> List<Text> {
  @marchers.map(marcher => marcher.worker.id) + @waiting.map(worker => worker.id)
}

pub fn Parade.advance(edit self, seconds: F64, width: F64) {
  for i in 0..@marchers.size {
    limit = last_tail(@marchers[..i], @marchers[i].lane)
    @marchers[i].crawl(seconds, limit)
  }

  @clock_in()
  @seconds_to_next_entry -= seconds
  if @seconds_to_next_entry <= 0.0 { @admit(-width) }
}

fn Marcher.crawl(edit self, seconds: F64, limit: F64) {
  before = @tick
  pace = ((limit - @nose()) / following_gap).clamp(0.0, 1.0)
  @tick += @worker.crawler.ticks_in(seconds * pace)
  if @nose() > limit { @tick = before }
}

// Where the last of these marchers in a lane ends.
fn last_tail(marchers: [Marcher], lane: Lane) -> F64 {
  marchers.last_where(marcher => marcher.lane == lane)?.tail() else F64.infinity()
}

fn Parade.clock_in(edit self) {
  at = @marchers.find_where(marcher => marcher.tail() > bench_front) else return
  arrived = @marchers.remove(at).worker
  @arrivals += 1
  @last_arrival = arrived
  @waiting.push(arrived)
}

// Starts the next hand just out of sight, in the lane that has the most room.
fn Parade.admit(edit self, entrance: F64) {
  lane = Lane.all.reversed().min_by(it => -last_tail(@marchers, it)) else return
  if @waiting.is_empty() or last_tail(@marchers, lane) < entrance { return }

  next = @waiting.remove(0)
  scale = next.room.scale_to_fit(320.0, lane.headroom, lane.largest_scale)
  @marchers.push(Marcher { lane, scale, start: entrance - next.room.right * scale, worker: next })
  @seconds_to_next_entry = seconds_between_entries
}
