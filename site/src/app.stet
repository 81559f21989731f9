// Scribble a palm and some fingers, and the page turns them into a robot hand that crawls to work.
import page
import router
import site
import viewport
import widgets/shortcuts { Command, Listener }
import widgets/toasts
import widgets/tooltips
import ./board { Board }
import ./drawing
import ./roster { Roster }
import ./saving
import ./track { Track }
import ./workshop { Workshop }

// The site works from any folder.
const config = site.Config { base: "./" }

type Shortcut = undo | redo

const commands: List<Command<Shortcut>> = [
  Command { id: Shortcut.undo, label: "Undo", keys: "mod+z" },
  Command { id: Shortcut.redo, label: "Redo", keys: "mod+shift+z" },
]

fn run(shortcut: Shortcut) {
  match shortcut {
    :undo => drawing.step_back()
    :redo => drawing.step_forward()
  }
}

// The board goes with its tab, and so does a change to the crew that the browser couldn't save.
task guard_unsaved_work {
  run while not drawing.strokes.is_empty() or saving.crew_text.has_failed

  await router.ask_before_leaving("Leave, and lose the hand that isn't saved?")
}

// This is when style.css has the desk in one column, and moves toasts out of the tally's way.
const single_column = "(max-width: 56rem)"

// Whether the tally is above the middle of the window.
var is_tally_high = false

task watch_tally {
  restart on viewport.width

  while Window.matches_media(single_column) {
    if page.rect(".tally") is some(box) {
      @is_tally_high = box.y + box.height / 2.0 < F64(Window.size().1) / 2.0
    }

    await Window.wait_for(["scroll", "resize"])
  }
}

view Page() {
  var listener = Listener()

  <main
    class="light"
    class.tally-high={@is_tally_high}
    on.keydown={if @listener.press(event, commands) is some(shortcut) { run(shortcut) }}
  >
    <Workshop/>
    <div class="desk">
      <Board/>
      <Track/>
      <Roster/>
    </div>
    <toasts.ToastList/>
    <tooltips.Tooltips/>
  </main>
}
