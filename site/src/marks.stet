// Shows labels on the board: the choice of one, each stroke's mark, and why one isn't obeyed.
import widgets/floating
import widgets/menus
import ./drawing { Choice }
import ./figure { Figure }
import ./geometry { Point }
import ./hand { Hand }
import ./labels { labelling_range }
import ./lines
import ./sketch { Label, Stroke, board_height, board_width }
import ./svg

table title(label: Label) -> Str {
  :palm       => "Palm"
  :finger     => "Finger"
  :decoration => "Decoration"
}

fn initial(label: Label) -> Str { title(label).first_bytes(1) }

// Why the stroke at this position isn't what its label says, if it isn't.
fn objection(hand: Hand, position: Int, stroke: Stroke) -> Text? {
  label = try stroke.label
  if position == hand.palm.stroke {
    if label == :palm { return none }
    return "Label overruled: every hand needs a palm."
  }

  if label != :finger { return none }
  match try hand.palm.misfit(Figure(stroke.points())) {
    :not_attached => "Not a finger: it doesn't start at the palm."
    :not_sticking_out => "Not a finger: it doesn't stick out enough."
  }
}

// There's one for each stroke.
live objections = if drawing.plan is some(plan) {
  List.filled_by(drawing.strokes.size, i => objection(plan.hand, i, drawing.strokes[i]))
} else {
  []
}

pub view Objections() {
  <div role="status">
    for words in Set.of(@objections.filter_map(it => it)) {
      <p class="objection"><span class="tag refused" aria-hidden="true">"!"</span>{words}</p>
    }
  </div>
}

// A mark is three quarters of the way along its stroke, clear of a middle knuckle and of the tip,
// and all on the board.
fn place_of_mark(stroke: Stroke, offset: Point) -> Point {
  at = lines.spaced_evenly(stroke.points(), 4)[3] + offset
  Point(at.x.clamp(13.0, F64(board_width - 13)), at.y.clamp(13.0, F64(board_height - 13)))
}

pub view Marks() {
  for i, stroke in drawing.strokes key i {
    label = stroke.label else continue
    <g
      class="mark"
      class.refused={@objections[i] is not none}
      transform="translate({svg.pair(place_of_mark(stroke, drawing.offsets[i]))})"
    >
      <rect x="-12" y="-12" width="24" height="24" rx="5"/>
      <text y="6.5">{initial(label)}</text>
    </g>
  }
}

pub view Highlight(choice: Choice) {
  <path class="chosen" d={svg.path(choice.stroke.points())}/>
  <circle id="tapped" cx={choice.tap.x} cy={choice.tap.y} r={labelling_range}/>
}

// It opens upward, away from the finger that tapped and from the tally.
pub view LabelMenu(choice: Choice) {
  <menus.ContextMenu
    anchor={:element("#tapped")}
    popup_label="What is this line?"
    placement={floating.Placement { side: :top, align: :center }}
    on.close={drawing.stop_choosing()}
  >
    for label in Label.all {
      <menus.RadioItem checked={choice.stroke.label == label} on.click={drawing.choose(label)}>
        <span class="tag" aria-hidden="true">{initial(label)}</span>{title(label)}
      </menus.RadioItem>
    }
    <menus.RadioItem checked={choice.stroke.label is none} on.click={drawing.choose(none)}>
      <span class="tag blank" aria-hidden="true">"?"</span>"Guess"
    </menus.RadioItem>
  </menus.ContextMenu>
}
