// The hands that have been sent to work. They're kept in this browser, and shared by its tabs.
import storage
import widgets/toasts
import ./worker { Design, Worker, enlist, regulars }

live saved = storage.slot("crew", regulars())

// The newest comes first.
pub live workers = @saved.value.map(design => Worker(design))
pub live is_unsaved = @saved.has_failed

pub fn hire(design: Design) { @saved.change(designs => enlist(edit designs, design, 0)) }

pub fn design_of(id: Str) -> Design? { @saved.value.first_where(design => design.id == id) }

pub action retire(id: Text) {
  overlap if running

  at = @saved.value.find_where(design => design.id == id) else return
  leaver = @saved.value[at]
  @saved.change(designs => designs.retain(design => design.id != id))
  if await toasts.show_with_button("{leaver.name} has retired.", "Bring back") {
    @saved.change(designs => enlist(edit designs, leaver, at))
  }
}
