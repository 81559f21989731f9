import ./doodle { Breed }
import ./scribbles { ring }
import ./worker { Design, regulars }

const width = 900.0

fn recruit(id: Str, breed: Breed) -> Worker {
  Worker(Design { id, name: id, paint: :red, strokes: breed.scribble(7) })
}

fn Parade.run(edit self, seconds: Int) {
  for _ in 0..seconds * 10 { @advance(0.1, width) }
}

test "a hand arrives when its own speed says that it should, and then comes round again" {
  skater = Worker(Design { id: "a", name: "a", paint: :red, strokes: [ring(99.0, 99.0, 50.0)] })
  var parade = Parade([], width)
  parade.call_roll([skater])

  // It's 120 × 0.44 long, has 700 to go, and makes 130 × 0.44 a second, which takes 13.2 seconds.
  parade.run(13)
  expect parade.arrivals == 0
  parade.run(1)
  expect parade.arrivals == 1 and parade.last_arrival?.id == "a"
  expect parade.marchers.size == 1 and parade.marchers[0].tail() < -width + 50.0
}

test "a newcomer is next onto the floor, however long the line" {
  crew = List.filled_by(30, i => recruit("{i}", :beetle))
  var parade = Parade(crew, width)
  parade.call_roll(crew + [recruit("new", :spider)])
  parade.advance(0.1, width)
  expect parade.marchers.last()?.worker.id == "new"
}

test "every regular gets to work" {
  var parade = Parade(regulars().map(design => Worker(design)), width), arrived = Set<Text>()
  for _ in 0..600 {
    parade.advance(0.1, width)
    if parade.last_arrival is some(last) { arrived.add(last.id) }
  }

  expect arrived.size == regulars().size
}

type Event = hire(Breed) | retire(u8) | pass(u8)

test "nobody is lost, doubled or bumped into as hands come and go" (events: List<Event>) {
  var crew = List<Worker>(), parade = Parade([], width)
  for number, event in events {
    match event {
      :hire(breed) => crew.push(recruit("{number}", breed))
      :retire(at) => if not crew.is_empty() { _ = crew.remove(Int(at) % crew.size) }
      :pass(seconds) => parade.run(seconds % 30)
    }

    parade.call_roll(crew)
    expect parade.ids().sorted() == crew.map(it => it.id).sorted()
    for i, behind in parade.marchers {
      expect parade.marchers[..i].all(
        ahead => ahead.lane != behind.lane or behind.nose() <= ahead.tail() + 1e-9
      )
    }
  }
}
