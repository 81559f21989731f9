// The one clock that everything on the page moves by.

// A visitor who has asked for less motion finds the page paused.
pub var is_paused = Window.matches_media("(prefers-reduced-motion: reduce)")

pub fn toggle() { @is_paused = not @is_paused }

// Calls `advance` with the seconds that each frame took, for as long as the caller's task runs.
pub fn each_frame(advance: fn(F64)) {
  var last_frame = await Window.next_frame()
  loop {
    now = await Window.next_frame()

    // A hidden tab gets no frames, so a long gap counts as a short one.
    advance(min(now - last_frame, 100.0) / 1000.0)
    last_frame = now
  }
}
