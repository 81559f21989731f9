import ./scribbles { labelled, leg }

// These names look like the starts and the ends of entries.
fn awkward_crew() -> List<Design> {
  [`{"id":`, "}]}]}", `{"set_aside":`, `"strokes":}]}]}`].map(name => Design {
    id: name,
    name,
    paint: :red,
    strokes: [leg(330.0, 9.0), leg(390.0, 9.0)],
  })
}

test "a crew that's been cut short keeps every hand that's whole" {
  (crew, text) = (awkward_crew(), json.encode(awkward_crew()))
  for size in 0..text.size {
    whole = crew.filter(design => text.first_bytes(size).contains(json.encode(design)))
    found = SavedCrew.read(text.first_bytes(size))
    expect found.designs == if whole.is_empty() { regulars() } else { whole }
    expect (found.unread == :whole_crew) == whole.is_empty()
  }
}

test "a hand whose last stroke is labelled is kept, however little of the next is left" {
  crew = awkward_crew()
    .map(it => Design { ..it, strokes: it.strokes.map(stroke => labelled(stroke, :finger)) })
  text = json.encode(crew)
  for size in json.encode(crew[0]).size + 1..text.size {
    whole = crew.filter(design => text.first_bytes(size).contains(json.encode(design)))
    expect SavedCrew.read(text.first_bytes(size)).designs == whole
  }
}

test "each hand that can't be read is counted, even if the list is broken too" {
  crew = awkward_crew()
  spoiled = json.encode(crew[0]).replace("red", each("teal", `"`))
  found = SavedCrew.read("[{spoiled},{json.encode(crew[1])},{spoiled},{spoiled}]")
  expect found.designs == [crew[1]] and found.unread == :hands(3)
}

test "what's been set aside outlasts the stand-ins, and leaves the crew empty" {
  var text: Text = "oops"
  change(edit text, designs => designs.truncate(1))
  change(edit text, designs => designs.clear())
  expect text == `[{"set_aside":["oops"]}]`
  expect SavedCrew.read(text).designs.is_empty() and SavedCrew.read(text).unread == :nothing
}

test "a crew with no damage is saved as a plain list" {
  var text = json.encode(awkward_crew())
  change(edit text, designs => designs.reverse())
  expect text == json.encode(awkward_crew().reversed())
}

// The last three leave text that isn't JSON at all.
pub type Damage =
  | odd_paint
  | no_strokes
  | off_the_board
  | not_a_hand
  | no_start
  | no_end
  | stray_quote

pub fn damaged(entry: Str, damage: Damage) -> Text {
  match damage {
    :odd_paint => entry.replace(`"paint":"`, `"paint":"dark `)
    :no_strokes => entry.replace(`"strokes":`, `"strokes":[],"ink":`)
    :off_the_board => entry.replace_first(`"x":`, `"x":999`)
    :not_a_hand => "[{entry.size}]"
    :no_start => entry.last_bytes(entry.size - 3)
    :no_end => entry.first_bytes(entry.size - 6)
    :stray_quote => entry.replace(`"name":"`, `"name":""`)
  }
}

// Text that isn't JSON is kept inside a JSON string.
pub fn as_kept(text: Str) -> Text {
  if RawJson.read_json(text) is none { json.quote(text) } else { text }
}

test "no run of damage and saves loses a whole hand, or the remains of another" (
  rounds: [(Damage, u8); 3],
) {
  var crew = awkward_crew(), text = json.encode(awkward_crew()), remains = List<Text>()
  for round, (damage, pick) in rounds {
    entry = json.encode(crew.remove(Int(pick) % crew.size))
    remains.push(damaged(entry, damage))
    text = text.replace(entry, remains[round])
    expect SavedCrew.read(text).designs == crew and SavedCrew.read(text).unread == :hands(1)

    change(edit text, designs => designs.reverse())
    crew.reverse()
    expect SavedCrew.read(text).designs == crew and SavedCrew.read(text).unread == :nothing
    expect remains.all(remnant => text.contains(as_kept(remnant)))
  }
}
