// The drawing board, which shows what the page has made of each stroke.
import icons { Icon }
import ./drawing { Gesture, Miss, Tool }
import ./finger { Finger }
import ./geometry { Point }
import ./hand { Decoration, Hand }
import ./labels { labelling_range }
import ./marks { Highlight, LabelMenu, Marks, Objections }
import ./sketch { board_height, board_width }
import ./svg
import ./tape { taping_range }

pub view Board() {
  <section id="board" class="panel" aria-labelledby="board-title">
    <header class="bar">
      <h2 id="board-title">"Drawing board"</h2>
      <Tools/>
    </header>
    <p class="coach" class.missed={drawing.miss is not none} role="status">
      if drawing.miss is some(miss) { {hint(miss)} } else { {purpose(drawing.tool)} }
    </p>
    <Sheet/>
    if drawing.choice is some(choice) { <LabelMenu choice={choice}/> }
    <footer class="bar">
      <div class="reading">
        <p class="tally" role="status">
          if drawing.plan is some(plan) { {tally(plan.hand)} } else { "Nothing drawn yet." }
        </p>
        <Objections/>
      </div>
      <button on.click={drawing.scribble()}><Icon name={icons.dices}/>"Scribble one for me"</button>
    </footer>
  </section>
}

fn tally(hand: Hand) -> Text {
  "{hand.stroke_count.with_noun("stroke")}: 1 palm, {hand.fingers.size.with_noun("finger")}, "
    + hand.decorations.size.with_noun("decoration")
}

view Tools() {
  <div class="segmented" role="group" aria-label="Tool">
    <ToolButton tool={:pen}><Icon name={icons.pencil}/>"Pen"</ToolButton>
    <ToolButton tool={:eraser}><Icon name={icons.eraser}/>"Eraser"</ToolButton>
    <ToolButton tool={:snip}><Icon name={icons.scissors}/>"Snip"</ToolButton>
    <ToolButton tool={:tape}><Icon name={icons.bandage}/>"Tape"</ToolButton>
    <ToolButton tool={:label}><Icon name={icons.tag}/>"Label"</ToolButton>
    <ToolButton tool={:move}><Icon name={icons.move}/>"Move"</ToolButton>
  </div>
  <button
    class="ghost icon"
    aria-label="Undo"
    data-tip="Undo"
    disabled={not drawing.can_undo}
    on.click={drawing.step_back()}
  >
    <Icon name={icons.undo_2}/>
  </button>
  <button
    class="ghost icon"
    aria-label="Redo"
    data-tip="Redo"
    disabled={not drawing.can_redo}
    on.click={drawing.step_forward()}
  >
    <Icon name={icons.redo_2}/>
  </button>
  <button class="ghost" disabled={drawing.strokes.is_empty()} on.click={drawing.start_from([])}>
    "Clear"
  </button>
}

view ToolButton(tool: Tool, children: view()) {
  <button
    aria-pressed={drawing.tool == tool}
    disabled={tool != :pen and drawing.strokes.is_empty()}
    on.click={drawing.pick_up(tool)}
  >
    children()
  </button>
}

table purpose(tool: Tool) -> Str {
  :pen    => "Draw a blob, and lines that stick out of it."
  :eraser => "Rub a line to take it away."
  :snip   => "Drag across a line or a finger to cut it."
  :tape   => "Tap where two lines' ends meet to join them."
  :label  => "Tap a line to say what it is."
  :move   => "Drag a line, or drag the palm to move it all."
}

table hint(miss: Miss) -> Str {
  :nothing_crossed    => "Missed! Drag right across a line to cut it."
  :too_many_crossings => "Too many lines! Snip one finger at a time."
  :no_two_ends        => "Missed! Tap where two different lines end."
  :no_stroke          => "Missed! Tap right on a line to label it."
  :nothing_taken      => "Missed! Press on a line, or inside the palm."
}

fn on_board(event: PointerEvent) -> Point {
  Point(event.x, event.y) * (F64(board_width) / event.width)
}

view Sheet() {
  <svg
    class="picture sheet"
    class.erasing={drawing.tool == :eraser}
    class.moving={drawing.tool == :move}
    viewBox="0 0 {board_width} {board_height}"
    role="img"
    aria-label="Your drawing"
    on.pointerdown={if event.button == 0 { drawing.press(event.id, on_board(event)) }}
    on.pointermove={drawing.drag(event.id, on_board(event))}
    on.pointerup={drawing.release(event.id, on_board(event))}
    on.pointercancel={drawing.release(event.id, none)}
    // A touch is followed by a click, which would shut the choices that it has just opened.
    on.touchend={if drawing.choice is not none { event.prevent_default() }}
  >
    <pattern id="squares" width="30" height="30" patternUnits="userSpaceOnUse">
      <path class="squares" d="M 30 0 H 0 V 30"/>
    </pattern>
    <rect width={board_width} height={board_height} fill="url(#squares)"/>
    if drawing.choice is some(choice) { <Highlight choice={choice}/> }
    if drawing.plan is some(plan) {
      <Blueprint hand={plan.hand}/>
      <Marks/>
    } else {
      <Example/>
    }
    if drawing.gesture is some(gesture) { <Trail gesture={gesture}/> }
  </svg>
}

view Trail(gesture: Gesture) {
  match gesture.tool {
    :pen | :eraser => <path class="trail" d={svg.path(gesture.trail.points())}/>
    :snip => <path class="blade" d={svg.path([gesture.from, gesture.to])}/>
    :tape => <circle class="range" cx={gesture.to.x} cy={gesture.to.y} r={taping_range}/>
    :label => <circle class="range" cx={gesture.to.x} cy={gesture.to.y} r={labelling_range}/>
    :move => {}  // The blueprint itself moves.
  }
}

// A blank board has a faint hand to trace.
view Example() {
  <g class="example">
    <path d="M 280 170 C 275 95 430 85 442 160 C 452 240 290 250 280 170"/>
    <path d="M 286 195 L 205 225 L 190 350 M 335 224 L 295 290 L 310 370"/>
    <path d="M 392 219 L 435 285 L 425 370 M 438 185 L 525 215 L 545 345"/>
    <text x="360" y="68">"1. Draw a blob"</text>
    <text x="360" y="418">"2. Add lines that stick out of it"</text>
  </g>
}

// During a move, the parts slide as they were last read, since reading a hand can be slow.
view Blueprint(hand: Hand) {
  live offset = drawing.offsets[hand.palm.stroke]

  <path class="palm-fill" d={svg.path(hand.palm.outline)} transform={svg.translation(@offset)}/>
  <path class="palm" d={svg.path(hand.palm.ink)} transform={svg.translation(@offset)}/>
  for i, decoration in hand.decorations key i {
    <DecorationPlan decoration={decoration} hitch={hand.palm.center + @offset}/>
  }
  for i, finger in hand.fingers key i { <FingerPlan finger={finger} position={i}/> }
}

view DecorationPlan(decoration: Decoration, hitch: Point) {
  live offset = drawing.offsets[decoration.stroke]

  if decoration.mount == :towed {
    <path class="string" d={svg.path([hitch, decoration.ink[0] + @offset])}/>
  }
  <path class="decoration" d={svg.path(decoration.ink)} transform={svg.translation(@offset)}/>
}

view FingerPlan(finger: Finger, position: Int) {
  live offset = drawing.offsets[finger.stroke]

  <g class="finger tint-{svg.tint(position)}" transform={svg.translation(@offset)}>
    // This differs from the bones only if the finger was drawn as an outline.
    if drawing.strokes.get(finger.stroke) is some(stroke) {
      <path class="as-drawn" d={svg.path(stroke.points())}/>
    }
    for i, bone in finger.bones key i { <path class="bone" d={svg.path(bone.ink)}/> }
    <circle class="root" cx={finger.root().x} cy={finger.root().y} r="6"/>
    for i, knuckle in finger.knuckles() key i {
      <circle class="knuckle" cx={knuckle.x} cy={knuckle.y} r="7"/>
    }
    <circle class="tip" cx={finger.tip().x} cy={finger.tip().y} r="11"/>
    <text x={finger.tip().x} y={finger.tip().y + 5.0}>"{position + 1}"</text>
  </g>
}
