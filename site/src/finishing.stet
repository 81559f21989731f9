// Paints and names the hand on the board, and sends it to work.
import icons { Icon }
import page
import widgets/toasts
import ./crew
import ./drawing
import ./link { Gift }
import ./saving
import ./worker { Design, Paint, longest_name, unused_name }

pub live paint = saving.paint.value
live name = saving.name.value
live spare_name = unused_name(crew.workers.map(hand => hand.name))

pub fn put_on_board(gift: Gift) {
  drawing.start_from(gift.strokes)
  saving.name.set(gift.name)
  saving.paint.set(gift.paint)
  Window.scroll_into_view("board")
}

fn send_to_work() {
  if drawing.strokes.is_empty() { return }
  called: Text = if @name.is_blank() { @spare_name } else { @name.trim() }
  toasts.show("{called} is off to work!", kind: :success, duration: 3s)
  crew.hire(Design { id: page.uuid(), name: called, paint: @paint, strokes: drawing.strokes })
  Window.scroll_into_view("workshop")

  drawing.start_from([])
  saving.name.set("")
  saving.paint.set(@paint.next())
}

pub view PaintPots() {
  <div class="pots" role="radiogroup" aria-label="Paint">
    for pot in Paint.all {
      <input
        type="radio"
        name="paint"
        aria-label={pot.label}
        style.--pot={pot.color}
        checked={@paint == pot}
        on.change={saving.paint.set(pot)}
      />
    }
  </div>
}

pub view SendForm() {
  <form on.submit={send_to_work()}>
    <input
      aria-label="Name"
      placeholder="Name: {@spare_name}"
      maxlength={longest_name}
      autocomplete="off"
      value={@name}
      on.input={saving.name.set(value)}
    />
    <button class="primary" disabled={drawing.strokes.is_empty()}>
      "Send to work"<Icon name={icons.arrow_right}/>
    </button>
  </form>
}
