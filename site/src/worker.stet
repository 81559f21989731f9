// A finished hand, with its name and its coat of paint.
import json { Json }
import ./crawler { Crawler }
import ./doodle { Breed }
import ./lines { Bounds }
import ./room { room_for }
import ./sketch { Stroke }

pub table Paint | label: Str | color: Literal {
  red           | "Red"      | "#ef6f4b"
  yellow        | "Yellow"   | "#f7c948"
  green         | "Green"    | "#6cc070"
  blue          | "Blue"     | "#55a9e8"
  purple        | "Purple"   | "#a98bea"
  pink          | "Pink"     | "#f58fbd"
}

pub Paint is Json

pub fn Paint.next(self) -> Paint { Paint.all[(Int(self) + 1) % Paint.all.size] }

pub const longest_name = 20

// What's saved of a hand. Its joints and its crawl are worked out afresh from the strokes.
pub data Design { id: Text, name: Text, paint: Paint, strokes: List<Stroke> }
  where strokes.size >= 1

pub Design is Json

// Puts a design on a crew, as near to this position as it can, unless it's already there.
pub fn enlist(edit crew: List<Design>, design: Design, at: Size) {
  // Nobody is lost, and nobody is doubled.
  claim every member in old crew { crew.has(member) }
  claim crew.count(it => it.id == design.id) == max((old crew).count(it => it.id == design.id), 1)

  if crew.any(it => it.id == design.id) { return }
  crew.insert(min(at, crew.size), design)
}

// A design that's ready to crawl.
pub data Worker { key id: Text, name: Text, paint: Paint, crawler: Frozen<Crawler>, room: Bounds }

pub fn Worker.new(design: Design) -> Worker {
  plan = Crawler.of(design.strokes) else panic("a design has at least one stroke")
  room = room_for(plan)
  Worker { id: design.id, name: design.name, paint: design.paint, crawler: Frozen.of(plan), room }
}

// The hands that are already at work on a first visit.
pub fn regulars() -> List<Design> {
  [
    regular("Ratchet", :blue, :spider, 1),
    regular("Boing", :pink, :spring, 2),
    regular("Old Clank", :green, :hobbler, 3),
    regular("Skitter", :yellow, :beetle, 4),
    regular("Grabs", :purple, :grabber, 5),
    regular("Stilton", :red, :stilts, 6),
  ]
}

fn regular(name: Str, paint: Paint, breed: Breed, seed: Int) -> Design {
  Design { id: name, name, paint, strokes: breed.scribble(seed) }
}

const spare_names: List<Text> = [
  "Sprocket", "Wiggles", "Knuckles", "Tappy", "Rivet", "Pinky", "Gizmo", "Thumbs", "Noodle", "Bolt",
]

// A name that nobody on the crew has. Once they're all taken, they start again with numbers.
pub fn unused_name(taken: [Text]) -> Text {
  var round = 1
  loop {
    for spare in spare_names {
      name: Text = if round == 1 { spare } else { "{spare} {round}" }
      if not taken.has(name) { return name }
    }

    round += 1
  }
}

expect unused_name(["Sprocket"]) == "Wiggles"
expect unused_name(spare_names + ["Sprocket 2"]) == "Wiggles 2"
