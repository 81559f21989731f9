// All that the page keeps in the browser, and all that it says when that can't be saved.
import json
import storage
import widgets/toasts
import ./clipboard
import ./link { Gift }
import ./saved_crew { SavedCrew }
import ./sketch { Stroke }
import ./worker { Design, Paint, regulars }

// A slot's own notice of a failed save would cover the tally, so the warnings below replace it.
const shows_notice = false

// Each tab has a board of its own, which outlasts a reload with its paint and its name.
pub live board = storage.slot("board", List<Stroke>(), area: :tab, shows_notice: shows_notice)
pub live paint = storage.slot("paint", Paint.red, area: :tab, shows_notice: shows_notice)
pub live name = storage.slot<Text>("name", "", area: :tab, shows_notice: shows_notice)

// The tabs share the crew. Its slot holds the text as it's stored, since it would give up on a list
// with one bad entry.
pub live crew_text = storage.slot<Text>(
  "crew",
  json.encode(regulars()),
  from_text: it => it,
  to_text: it => it,
  shows_notice: shows_notice,
)

pub live crew = SavedCrew.read(@crew_text.value)

task warn_of_failed_save {
  run while @crew_text.has_failed or @board.has_failed or @paint.has_failed or @name.has_failed

  _ = await warn("Your changes couldn't be saved on this device.", "OK")
}

// Call this once a hand has joined the crew. The warning stays until it's answered, or the hand has
// been saved or has retired.
pub action warn_if_unsaved(design: Design) {
  overlap if running

  if not @crew_text.has_failed { return }
  await race(
    () => await offer_link(design),
    () => {
      await until not @crew_text.has_failed or not @crew.designs.any(it => it.id == design.id)
    },
  )
}

fn offer_link(design: Design) {
  if link.pack(Gift.of(design)) is none {
    _ = await warn("{design.name} isn't saved, and has too much ink to fit in a link.", "OK")
  } else if await warn("{design.name} isn't saved, but its link will keep it.", "Copy link") {
    clipboard.copy_link(design)
  }
}

// Shows a warning that doesn't go by itself, and gives whether its button was pressed.
fn warn(words: Str, button: Str) -> Bool {
  await toasts.show_with_button(words, button, kind: :warning, duration: 0s)
}
