// The hands that have been sent to work. They're kept in this browser, and shared by its tabs.
import widgets/toasts
import ./saved_crew
import ./saving
import ./worker { Design, Worker, enlist }

// The newest comes first.
pub live workers = saving.crew.designs.map(design => Worker(design))
pub live unread = saving.crew.unread

pub fn hire(design: Design, at: Size = 0) {
  saving.crew_text.change(
    text => saved_crew.change(edit text, designs => enlist(edit designs, design, at))
  )
  saving.warn_if_unsaved(design)
}

pub fn design_of(id: Str) -> Design? { saving.crew.designs.first_where(design => design.id == id) }

pub action retire(id: Text) {
  overlap if running

  at = saving.crew.designs.find_where(design => design.id == id) else return
  leaver = saving.crew.designs[at]
  saving.crew_text.change(
    text => saved_crew.change(edit text, designs => designs.retain(design => design.id != id))
  )
  if await toasts.show_with_button("{leaver.name} has retired.", "Bring back") {
    hire(leaver, at: at)
  }
}
