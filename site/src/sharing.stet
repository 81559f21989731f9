// Passes a hand on, whether to this page's board or by a link to someone else's.
import browser
import router
import widgets/toasts
import ./crew
import ./finishing
import ./link { Gift }
import ./worker { Design }

pub fn gift_of(design: Design) -> Gift {
  Gift { name: design.name, paint: design.paint, strokes: design.strokes }
}

pub fn remix(id: Str) {
  design = crew.design_of(id) else return
  finishing.put_on_board(Gift { ..gift_of(design), name: "" })
}

pub action copy_link(id: Text) {
  overlap if running

  gift = gift_of(crew.design_of(id) else return)
  code = link.pack(gift) else {
    toasts.show("{gift.name} has too much ink to fit in a link.", kind: :warning)
    return
  }

  if await Clipboard.write("{window.location.href.cut('#').0}#{code}") {
    toasts.show("A link to {gift.name} is ready to paste.")
  } else {
    toasts.show("This browser wouldn't copy the link.", kind: :error)
  }
}

task open_link {
  restart on router.fragment()

  if router.fragment().is_empty() { return }
  if link.unpack(router.fragment()) is some(gift) {
    finishing.put_on_board(gift)
    toasts.show("Someone sent you a hand! It's on the drawing board.")
  } else {
    toasts.show("That link doesn't hold a whole hand.", kind: :warning)
  }

  // Otherwise a reload would put the gift back over whatever's been drawn since.
  router.replace("./")
}
