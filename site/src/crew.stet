// The hands that have been sent to work. They're kept in this browser, and shared by its tabs.
import json
import storage
import widgets/toasts
import ./saved_crew { SavedCrew }
import ./worker { Design, Worker, enlist, regulars }

// The slot holds the text as it's stored, since it would give up on a list with one bad entry.
live saved =
  storage.slot<Text>("crew", json.encode(regulars()), from_text: it => it, to_text: it => it)

live current = SavedCrew.read(@saved.value)

// The newest comes first.
pub live workers = @current.designs.map(design => Worker(design))
pub live unread = @current.unread
pub live is_unsaved = @saved.has_failed

pub fn hire(design: Design) {
  @saved.change(text => saved_crew.change(edit text, designs => enlist(edit designs, design, 0)))
}

pub fn design_of(id: Str) -> Design? { @current.designs.first_where(design => design.id == id) }

pub action retire(id: Text) {
  overlap if running

  at = @current.designs.find_where(design => design.id == id) else return
  leaver = @current.designs[at]
  @saved.change(
    text => saved_crew.change(edit text, designs => designs.retain(design => design.id != id))
  )
  if await toasts.show_with_button("{leaver.name} has retired.", "Bring back") {
    @saved.change(text => saved_crew.change(edit text, designs => enlist(edit designs, leaver, at)))
  }
}
