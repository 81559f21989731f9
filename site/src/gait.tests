// Straight fingers, which tread in this order from back to front.
fn straight(lengths: [F64]) -> List<Walker> {
  List.filled_by(lengths.size, i => Walker { length: lengths[i], is_crooked: false, place: F64(i) })
}

fn rhythms(style: Style, walkers: [Walker]) -> List<Rhythm> {
  List.filled_by(walkers.size, at => style.rhythm(walkers, at))
}

test "long, short, uneven and crooked fingers get different crawls" {
  long = straight([170.0, 180.0, 160.0])
  expect choose_style(:standing, long) == :ripple
  expect choose_style(:standing, long[..2]) == :strut
  expect choose_style(:standing, straight([70.0, 80.0, 60.0])) == :scuttle
  expect choose_style(:standing, straight([180.0, 120.0, 170.0])) == :limp
  expect choose_style(:standing, long.map(it => Walker { ..it, is_crooked: true })) == :bounce
  expect choose_style(:on_belly, long) == :claw
  expect choose_style(:on_belly, long[..1]) == :heave
  expect choose_style(:on_wheels, []) == :skate
}

test "a ripple runs from back to front, whatever order the fingers were drawn in" {
  walkers = [5.0, -80.0, 70.0, 5.0].map(place => Walker { length: 170.0, is_crooked: false, place })
  expect rhythms(:ripple, walkers).map(it => it.start) == [3000, 0, 9000, 6000]
}

test "scuttling fingers go in two teams" {
  expect rhythms(:scuttle, straight([80.0; 5])).map(it => it.start) == [0, 6000, 0, 6000, 0]
}

test "a finger that's half as long takes twice the steps" {
  expect rhythms(:limp, straight([100.0, 200.0])).map(it => it.plantings()) == [[3000, 9000], [0]]
}

test "a standing hand always has a finger down, unless it's in a jump" (
  lengths: List<u8>,
  tick: u16,
) {
  walkers = straight(lengths.map(length => F64(length) + 20.0) + [130.0, 140.0])
  style = each(choose_style(:standing, walkers), Style.bounce)
  planted = rhythms(style, walkers).count(it => it.is_planted(tick))
  if style.jump(tick) > 0.0 { expect planted == 0 }
  if style != :bounce { expect planted > 0 }
}

test "no crawl ever goes backward, and each makes one stride a cycle" (style: Style, tick: u16) {
  expect style.strides(Int(tick) + 1) >= style.strides(tick)
  expect (style.strides(Int(tick) + cycle) - style.strides(tick)).is_near(1.0, 1e-9)
}

test "a heaving palm rests while its finger is in the air" (tick: u16) {
  if not Style.heave.rhythm(straight([100.0]), 0).is_planted(tick) {
    expect Style.heave.strides(Int(tick) + 1) == Style.heave.strides(tick)
  }
}

test "a limping palm lags in the first half of its cycle, and a strutting one doesn't" {
  expect Style.limp.strides(cycle / 2).is_near(0.28, 0.005)
  expect Style.strut.strides(cycle / 2) == 0.5
}
