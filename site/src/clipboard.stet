// Copies a hand's link, whether from its card or from a warning that it isn't saved.
import browser
import widgets/toasts
import ./link { Gift }
import ./worker { Design }

pub action copy_link(design: Design) {
  overlap if running

  code = link.pack(Gift.of(design)) else {
    toasts.show("{design.name} has too much ink to fit in a link.", kind: :warning)
    return
  }

  if await Clipboard.write("{window.location.href.cut('#').0}#{code}") {
    toasts.show("A link to {design.name} is ready to paste.")
  } else {
    toasts.show("This browser wouldn't copy the link.", kind: :error)
  }
}
