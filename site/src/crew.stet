// The hands that have been sent to work. They're kept in this browser, and shared by its tabs.
import json
import storage
import widgets/toasts
import ./link
import ./saved_crew { SavedCrew }
import ./sharing
import ./worker { Design, Worker, enlist, regulars }

// The slot holds the text as it's stored, since it would give up on a list with one bad entry.
live saved = storage.slot<Text>(
  "crew",
  json.encode(regulars()),
  from_text: it => it,
  to_text: it => it,
  shows_notice: false,
)

live current = SavedCrew.read(@saved.value)

// The newest comes first.
pub live workers = @current.designs.map(design => Worker(design))
pub live unread = @current.unread
pub live is_unsaved = @saved.has_failed

pub fn hire(design: Design, at: Size = 0) {
  @saved.change(text => saved_crew.change(edit text, designs => enlist(edit designs, design, at)))
  if @is_unsaved { warn_unsaved(design) }
}

// The warning stays until it's dismissed, or the hand has been saved or has retired.
action warn_unsaved(design: Design) {
  overlap if running

  await race(
    () => await offer_link(design),
    () => { await until not @is_unsaved or design_of(design.id) is none },
  )
}

fn offer_link(design: Design) {
  if link.pack(sharing.gift_of(design)) is none {
    words = "{design.name} isn't saved, and has too much ink to fit in a link."
    _ = await toasts.show_with_button(words, "OK", kind: :warning, duration: 0s)
  } else {
    words = "{design.name} isn't saved, but its link will keep it."
    if await toasts.show_with_button(words, "Copy link", kind: :warning, duration: 0s) {
      sharing.copy_link(design.id)
    }
  }
}

pub fn design_of(id: Str) -> Design? { @current.designs.first_where(design => design.id == id) }

pub action retire(id: Text) {
  overlap if running

  at = @current.designs.find_where(design => design.id == id) else return
  leaver = @current.designs[at]
  @saved.change(
    text => saved_crew.change(edit text, designs => designs.retain(design => design.id != id))
  )
  if await toasts.show_with_button("{leaver.name} has retired.", "Bring back") {
    hire(leaver, at: at)
  }
}
