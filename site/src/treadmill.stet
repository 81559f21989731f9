// Shows a hand crawling on the spot. The camera follows the hand, and the belt is the floor.
import ./crawler { Crawler }
import ./laps { tick_in_run }
import ./robot { Robot }
import ./room { Origin, room_for }

const belt_top = 200.0
const tread_spacing = 28.0

pub view Treadmill(crawler: Frozen<Crawler>, elapsed: Size) {
  live tick = tick_in_run(elapsed)
  live room = room_for(crawler.value, origin: :camera)
  live scale = @room.scale_to_fit(410.0, 175.0, 0.75)

  // The belt keeps the camera's even pace, so a hand that lurches is seen to.
  live rolled = Origin.camera.travel(crawler.value, elapsed) * @scale
  live start = 240.0 - (@room.center().x + Origin.camera.travel(crawler.value, @tick)) * @scale

  <svg
    class="picture treadmill"
    viewBox="0 0 480 240"
    role="img"
    aria-label="Your hand on a treadmill"
  >
    <Belt rolled={@rolled}/>
    <g class="camera" transform="translate({@start} {belt_top - 8.0 * @scale}) scale({@scale})">
      <Robot crawler={crawler} tick={@tick}/>
    </g>
  </svg>
}

pub view EmptyTreadmill() {
  <svg class="picture treadmill" viewBox="0 0 480 240" role="img" aria-label="An empty treadmill">
    <text x="240" y="115">"Your hand comes to life here"</text>
    <Belt rolled={0.0}/>
  </svg>
}

view Belt(rolled: F64) {
  <path class="stand" d="M 80 225 l -10 20 M 400 225 l 10 20"/>
  <rect class="belt" x="14" y={belt_top} width="452" height="28" rx="14"/>
  <path
    class="treads"
    d="M 30 {belt_top + 4.0} H 450"
    stroke-dasharray="8 {tread_spacing - 8.0}"
    stroke-dashoffset={rolled.floor_mod(tread_spacing)}
  />
  for roller in 0..7 {
    <g transform="translate({30 + roller * 70} {belt_top + 16.0}) rotate({(-rolled / 14.0).to_degrees().floor_mod(360.0)})">
      <circle class="roller" r="7.5"/>
      <path class="slot" d="M -4 0 H 4"/>
    </g>
  }
}
