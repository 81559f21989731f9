// The test track, where the hand on the board tries out its crawl as it's being drawn.
import ./clock
import ./drawing
import ./finishing
import ./step_chart { StepChart }
import ./treadmill { EmptyTreadmill, Treadmill }

// How many ticks the belt has been running for.
var elapsed: Size = 0

task run_treadmill {
  run while not clock.is_paused

  await clock.each_frame(seconds => {
    if drawing.plan is some(plan) { @elapsed += plan.ticks_in(seconds) }
  })
}

pub view Track() {
  <section class="panel" aria-labelledby="track-title" style.--paint={finishing.paint.color}>
    <header class="bar">
      <h2 id="track-title">"Test track"</h2>
      <finishing.PaintPots/>
    </header>
    if drawing.plan is some(plan) {
      <Treadmill crawler={plan} elapsed={@elapsed}/>
      <div class="readout"><StepChart crawler={plan} tick={@elapsed}/></div>
    } else {
      <EmptyTreadmill/>
      <div class="readout"><Tips/></div>
    }
    <finishing.SendForm/>
  </section>
}

view Tips() {
  <ul class="tips">
    <li><strong>"Long"</strong>" fingers stride, and "<strong>"short"</strong>" ones scuttle."</li>
    <li>"Mix the two, and it "<strong>"limps."</strong></li>
    <li>"Corners become knuckles, and "<strong>"zigzags"</strong>" bounce."</li>
    <li>"Circles on the palm become "<strong>"eyes."</strong></li>
    <li>"Anything left lying around gets "<strong>"dragged along."</strong></li>
  </ul>
}
