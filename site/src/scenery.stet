// The workshop's fixtures. Its right wall is at x = 0, and a wider window shows more to the left.
import ./parade { bench_front }

pub const widest = 2400.0

pub view Backdrop() {
  <pattern id="pegs" width="14" height="14" patternUnits="userSpaceOnUse">
    <circle class="peg" cx="7" cy="7" r="1.4"/>
  </pattern>
  <pattern id="planks" y="186" width="320" height="114" patternUnits="userSpaceOnUse">
    <path class="seam" d="M 0 21 H 320 M 0 47 H 320 M 0 78 H 320"/>
    <path class="seam" d="M 40 0 l 14 21 M 210 21 l 17 26 M 100 47 l 20 31 M 270 78 l 24 36"/>
  </pattern>
  <rect class="wall" x={-widest} width={widest} height="186"/>
  <rect class="wainscot" x={-widest} y="128" width={widest} height="58"/>
  <rect class="skirting" x={-widest} y="177" width={widest} height="9"/>
  <rect class="floor" x={-widest} y="186" width={widest} height="114"/>
  <rect fill="url(#planks)" x={-widest} y="186" width={widest} height="114"/>
  <g transform="translate(-540 24)"><Pegboard/></g>
  <g transform="translate(-730 20)"><Casement has_sun={true}/></g>
  <g class="far" transform="translate(-990 84)"><Shelf/></g>
  <g class="far" transform="translate(-1190 20)"><Casement/></g>
  <g transform="translate(-420 140)">
    <path class="brass edged" d="M 0 0 H 92 l 14 13 l -14 13 H 0 Z"/>
    <text x="49" y="18">"TO WORK"</text>
  </g>
}

view Pegboard() {
  <rect class="pine edged" width="200" height="88" rx="6"/>
  <rect fill="url(#pegs)" x="2" y="2" width="196" height="84"/>

  // A hammer, a wrench, a screwdriver and a saw.
  <path class="red edged" d="M 26 28 h 8 v 48 h -8 Z"/>
  <path class="steel edged" d="M 13 14 h 28 l 8 14 h -36 Z"/>
  <path
    class="steel edged"
    d="M 68 13 v 11 h 10 v -11 a 12 12 0 0 1 -1 22 v 37 a 4 4 0 0 1 -8 0 v -37 a 12 12 0 0 1 -1 -22 Z"
  />
  <path class="steel edged" d="M 106 38 h 5 v 32 l -2.5 7 l -2.5 -7 Z"/>
  <rect class="brass edged" x="102" y="13" width="13" height="28" rx="5"/>
  <path
    class="steel edged"
    d="M 142 32 h 34 l -6 7 l 2 4 l -6 5 l 2 5 l -6 5 l 2 5 l -6 5 l 1 9 h -17 Z"
  />
  <path
    class="red edged"
    fill-rule="evenodd"
    d="M 140 12 h 34 l 4 21 h -38 Z m 8 6 v 7 h 20 v -7 Z"
  />
}

view Casement(has_sun: Bool = false) {
  <rect class="sky" width="140" height="92"/>
  if has_sun { <circle class="brass" cx="106" cy="25" r="13"/> }
  <path class="cloud" d="M 14 36 a 9 9 0 0 1 8 -13 a 13 13 0 0 1 24 -2 a 8 8 0 0 1 7 15 Z"/>
  <path class="green" d="M 0 74 Q 35 50 72 72 T 140 64 V 92 H 0 Z"/>
  <path class="frame" d="M 0 0 H 140 V 92 H 0 Z M 70 0 V 92 M 0 46 H 140 M -8 94 H 148"/>
}

view Shelf() {
  <rect class="red edged" x="12" y="-36" width="32" height="36" rx="3"/>
  <rect class="sky edged" x="52" y="-26" width="28" height="26" rx="3"/>
  <path class="brass edged" d="M 94 0 l 5 -22 h 16 l 20 -20 l -13 26 l 3 16 Z"/>
  <path
    class="green edged"
    fill-rule="evenodd"
    d="M 144 0 v -24 h 15 v -9 h 24 v 9 h 15 v 24 Z m 20 -24 h 14 v -4 h -14 Z"
  />
  <rect class="pine edged" width="210" height="9" rx="3"/>
}

// The open end of the workbench, which the hands pass in front of.
pub view BenchDoorway() {
  <path class="doorway edged" d="M {bench_front - 62.0} 112 v 80 l 62 100 V 140 Z"/>
  <path class="oak edged" d="M {bench_front - 68.0} 112 h 12 v 82 h -12 Z"/>
}

// The rest of the workbench, which the hands go behind.
pub view Bench(arrivals: Int) {
  <g transform="translate({bench_front} 0)">
    <rect class="oak edged" y="140" width="210" height="152"/>
    <path class="oak edged" d="M -76 100 l 62 34 H 210 v 14 H -14 l -62 -35 Z"/>
    <path class="pine edged" d="M -76 100 H 210 v 34 H -14 Z"/>
    <rect class="doorway edged" x="26" y="162" width="148" height="66" rx="8"/>
    <text class="lit" x="100" y="183">"CLOCKED IN"</text>
    <text class="lit arrivals" x="100" y="217">"{arrivals}"</text>
    <rect class="pine edged" x="26" y="240" width="110" height="38" rx="4"/>
    <path class="edged" d="M 63 259 h 36"/>

    // The lamp.
    <path class="beam" d="M 106 28 L -50 104 L -8 130 H 118 L 132 52 Z"/>
    <path class="arm" d="M 166 116 L 184 62 L 138 26 M 150 118 h 32"/>
    <path class="red edged" d="M 102 26 L 134 56 C 156 30 132 6 102 26 Z"/>
  </g>
}
