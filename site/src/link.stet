// Packs a hand into the end of a link, so that it can be shared without a server. The parts are its
// paint, its name in hex, and each stroke, with dots between them. Their size and a dash go in
// front, so that a link that's been cut short can be told from a smaller hand's. A labelled stroke
// begins with its label and an underscore.
import codec
import ./lines
import ./sketch { Across, Dot, Down, Label, Stroke }
import ./worker { Design, Paint, longest_name }

// Anyone can write a link, so these keep one from freezing the page that opens it.
const longest_code = 60_000
const most_strokes = 200
const most_ink = 60_000.0

pub data Gift { name: Text, paint: Paint, strokes: List<Stroke> }

pub fn Gift.of(design: Design) -> Gift {
  Gift { name: design.name, paint: design.paint, strokes: design.strokes }
}

// Gives none for a hand that's too big to be opened again.
pub fn pack(gift: Gift) -> Text? {
  parts = "{gift.paint.name}.{codec.hex(gift.name)}.{gift.strokes.map(pack_stroke).join(".")}"
  code = "{parts.size}-{parts}"
  if unpack(code) is none { none } else { code }
}

fn pack_stroke(stroke: Stroke) -> Text {
  ink = stroke.dots.map(dot => "{dot.x.to_radix(36, 2)}{dot.y.to_radix(36, 2)}").join("")
  if stroke.label is some(label) { "{label.name}_{ink}" } else { ink }
}

// Links that were shared before they had a size still open.
pub fn unpack(code: Str) -> Gift? {
  (size, some(parts)) = code.cut('-') else return unpack_parts(code)
  if size == "{parts.size}" { unpack_parts(parts) } else { none }
}

fn unpack_parts(code: Str) -> Gift? {
  parts = code.split('.').list()
  if code.size > longest_code or not (3 <= parts.size <= most_strokes + 2) { return none }
  name = (try codec.from_hex(parts[1])).utf8_lossy()
  var strokes = List<Stroke>()
  for part in parts[2..] { strokes.push(try unpack_stroke(part)) }

  if name.char_count() > longest_name { return none }
  if strokes.count(stroke => stroke.label == some(:palm)) > 1 { return none }
  if strokes.sum(stroke => lines.length(stroke.points())) > most_ink { return none }
  Gift { name, paint: try Paint.from_name(parts[0]), strokes }
}

fn unpack_stroke(code: Str) -> Stroke? {
  (name, some(ink)) = code.cut('_') else return unpack_ink(code)
  Stroke { ..try unpack_ink(ink), label: try Label.from_name(name) }
}

fn unpack_ink(code: [u8]) -> Stroke? {
  if code.is_empty() or code.size % 4 != 0 { return none }
  var dots = List<Dot>()
  for digits in code.chunks(4) {
    (x, y) = (try digits[..2].parse_digits(36), try digits[2..].parse_digits(36))
    dots.push(Dot { x: try Across.of(x), y: try Down.of(y) })
  }

  Stroke { dots }
}
