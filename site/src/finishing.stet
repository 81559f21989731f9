// Paints and names the hand on the board, and sends it to work.
import icons { Icon }
import page
import storage
import widgets/toasts
import ./crew
import ./drawing
import ./link { Gift }
import ./worker { Design, Paint, longest_name, unused_name }

// These stay with the board, so they outlast a reload too.
live saved_paint = storage.slot("paint", Paint.red, area: :tab, shows_notice: false)
live saved_name = storage.slot<Text>("name", "", area: :tab, shows_notice: false)

pub live paint = @saved_paint.value
pub live is_unsaved = @saved_paint.has_failed or @saved_name.has_failed
live name = @saved_name.value
live spare_name = unused_name(crew.workers.map(hand => hand.name))

pub fn put_on_board(gift: Gift) {
  drawing.start_from(gift.strokes)
  @saved_name.set(gift.name)
  @saved_paint.set(gift.paint)
  Window.scroll_into_view("board")
}

fn send_to_work() {
  if drawing.strokes.is_empty() { return }
  called: Text = if @name.is_blank() { @spare_name } else { @name.trim() }
  toasts.show("{called} is off to work!", kind: :success, duration: 3s)
  crew.hire(Design { id: page.uuid(), name: called, paint: @paint, strokes: drawing.strokes })
  Window.scroll_into_view("workshop")

  drawing.start_from([])
  @saved_name.set("")
  @saved_paint.set(@paint.next())
}

pub view PaintPots() {
  <div class="pots" role="radiogroup" aria-label="Paint">
    for pot in Paint.all {
      <input
        type="radio"
        name="paint"
        aria-label={pot.label}
        style.--pot={pot.color}
        checked={@paint == pot}
        on.change={@saved_paint.set(pot)}
      />
    }
  </div>
}

pub view SendForm() {
  <form on.submit={send_to_work()}>
    <input
      aria-label="Name"
      placeholder="Name: {@spare_name}"
      maxlength={longest_name}
      autocomplete="off"
      value={@name}
      on.input={@saved_name.set(value)}
    />
    <button class="primary" disabled={drawing.strokes.is_empty()}>
      "Send to work"<Icon name={icons.arrow_right}/>
    </button>
  </form>
}
