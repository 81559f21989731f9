// The scene at the top of the page, where the crew parades to the workbench.
import icons { Icon }
import ./clock
import ./crew
import ./parade { Lane, Marcher, Parade }
import ./robot { Robot, fingertip_radius }
import ./scenery
import ./worker { Worker }

var width = floor_width()
var procession = Parade(crew.workers, @width)

// A narrow window shows less of the floor, so that the hands aren't drawn too small to see.
fn floor_width() -> F64 { (F64(Window.size().0) * 1.15).clamp(640.0, scenery.widest) }

task follow_window {
  loop {
    await Window.wait_for(["resize"])
    @width = floor_width()
  }
}

task follow_crew {
  restart on crew.workers

  @procession.call_roll(crew.workers)
}

task march {
  run while not clock.is_paused

  await clock.each_frame(seconds => @procession.advance(seconds, @width))
}

pub view Workshop() {
  <header id="workshop" class="workshop">
    <hgroup>
      <h1>"Scribbles That Crawl to Work"</h1>
      <p>"Draw a blob with some lines sticking out. It becomes a runaway robot hand."</p>
    </hgroup>
    <svg
      class="picture parade"
      viewBox="{-@width} 0 {@width} 300"
      role="img"
      aria-label="Robot hands crawling across a workshop to its workbench"
    >
      <scenery.Backdrop/>
      <scenery.BenchDoorway/>
      for lane in Lane.all {
        for marcher in @procession.marchers if marcher.lane == lane key marcher.worker.id {
          <OnTheFloor marcher={marcher}/>
        }
      }
      <scenery.Bench arrivals={@procession.arrivals}/>
      if @procession.last_arrival is some(arrived) {
        <OnTheBench key={@procession.arrivals} arrived={arrived}/>
      }
    </svg>
    <button
      class="icon pause"
      aria-label={if clock.is_paused { "Play" } else { "Pause" }}
      on.click={clock.toggle()}
    >
      <Icon name={if clock.is_paused { icons.play } else { icons.pause }}/>
    </button>
  </header>
}

view OnTheFloor(marcher: Marcher) {
  live (hand, floor, scale) = (marcher.worker, marcher.lane.floor, marcher.scale)

  // A hand's room is measured to the middle of its lines, so a raised fingertip shows above it.
  live top = @hand.room.top - fingertip_radius

  <g class="marcher" style.--paint={@hand.paint.color}>
    <ellipse
      class="shadow"
      cx={marcher.x()}
      cy={@floor + 2.0}
      rx={@hand.crawler.hand.palm.radius * 1.5 * @scale}
      ry="5"
    />
    <g class="place" transform="translate({marcher.start} {@floor}) scale({@scale})">
      <Robot crawler={@hand.crawler} tick={marcher.tick}/>
    </g>
    <text class="name" x={marcher.x()} y={@floor + @top * @scale - 8.0}>{@hand.name}</text>
  </g>
}

// Whoever clocked in last gets to stand under the lamp.
view OnTheBench(arrived: Worker) {
  live scale = arrived.room.scale_to_fit(160.0, 72.0, 0.34)

  <g class="on-bench" style.--paint={arrived.paint.color}>
    <g transform="translate({-160.0 - arrived.room.center().x * @scale} 116) scale({@scale})">
      <Robot crawler={arrived.crawler} tick={0}/>
    </g>
  </g>
}
