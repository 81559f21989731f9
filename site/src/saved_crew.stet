// Reads and changes the saved crew, which is a JSON list of designs. Damage to one entry costs no
// other, and what can't be read is moved to a last entry, so that no save can lose it.
import json { Json, RawJson }
import ./worker { Design, regulars }

// What couldn't be read, and hasn't been set aside by a save yet.
pub type Unread = nothing | hands(Int) | whole_crew

pub data SavedCrew {
  designs: List<Design>,
  unread: Unread = :nothing,
  set_aside: List<RawJson> = [],
}

data Shelf { set_aside: List<RawJson> }
Shelf is Json

pub fn SavedCrew.read(text: Str) -> SavedCrew {
  designs = json.decode_saved<List<Design>>(text) catch _ { return salvage(entries_of(text)) }
  SavedCrew { designs }
}

pub fn change(edit text: Text, make_change: pure fn(edit List<Design>)) {
  var crew = SavedCrew.read(text)
  make_change(edit crew.designs)
  var entries = crew.designs.map(design => json.encode(design))
  shelf = Shelf { set_aside: crew.set_aside }
  if not shelf.set_aside.is_empty() { entries.push(json.encode(shelf)) }
  text = "[{entries.join(",")}]"
}

fn salvage(entries: [Text]) -> SavedCrew {
  // Every hand that can be read is on the crew, in its order, whatever the other entries are.
  spec readable = entries.filter_map(entry => json.try_decode<Design>(entry))
  claim if not readable.is_empty() { identical(result.designs, readable) }

  var designs = List<Design>(), set_aside = List<RawJson>(), damaged = 0
  for entry in entries {
    if json.try_decode<Design>(entry) is some(design) {
      designs.push(design)
    } else if json.try_decode<Shelf>(entry) is some(shelf) {
      set_aside += shelf.set_aside
    } else {
      set_aside.push(RawJson.read_json(entry) else json.encode_raw(entry))
      damaged += 1
    }
  }

  if damaged == 0 { return SavedCrew { designs, set_aside } }
  if designs.is_empty() {
    return SavedCrew { designs: regulars(), unread: :whole_crew, set_aside }
  }

  SavedCrew { designs, unread: :hands(damaged), set_aside }
}

fn entries_of(text: Str) -> List<Text> {
  if json.try_decode<List<RawJson>>(text) is some(listed) { return listed.map(it => it.json()) }

  // The list itself is broken, so it's cut wherever an entry seems to start or end.
  (hands, shelf) = text.trim().trim_suffix("]").cut_text(shelf_start)
  var entries = List<Text>()
  for i, part in hands.trim_prefix("[").split_text(design_start) {
    piece: Text = if i == 0 { part } else { design_start + part }
    (design, rest) = cut_after_strokes(piece)
    entries += [design.trim_chars(separators), rest.trim_chars(separators)]
  }

  if shelf is some(rest) { entries.push(shelf_start + rest) }
  entries.retain(entry => not entry.is_empty())
  if entries.is_empty() { [text] } else { entries }
}

// Neither can be part of a name, since the quotes in a name are escaped.
const design_start = `{"id":`
const shelf_start = `{"set_aside":`

const separators = ascii_set(", \n")

fn cut_after_strokes(piece: Str) -> (Str, Str) {
  rest = piece.cut_text(`"strokes":`).1?.cut_text("}]}]}").1 else ""
  (piece.first_bytes(piece.size - rest.size), rest)
}
