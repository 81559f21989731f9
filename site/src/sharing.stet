// Passes a hand on, whether to this page's board or by a link to someone else's.
import router
import widgets/toasts
import ./clipboard
import ./crew
import ./finishing
import ./link { Gift }

pub fn remix(id: Str) {
  design = crew.design_of(id) else return
  finishing.put_on_board(Gift { ..Gift.of(design), name: "" })
}

pub fn copy_link(id: Str) { clipboard.copy_link(crew.design_of(id) else return) }

task open_link {
  restart on router.fragment()

  if router.fragment().is_empty() { return }
  if link.unpack(router.fragment()) is some(gift) {
    finishing.put_on_board(gift)
    toasts.show("Someone sent you a hand! It's on the drawing board.")
  } else {
    toasts.show("That link doesn't hold a whole hand.", kind: :warning)
  }

  // Otherwise a reload would put the gift back over whatever's been drawn since.
  router.replace("./")
}
