// Explains a crawl: its style, and a bar for each stretch of the cycle that a finger is planted.
import ./crawler { Crawler, Leg }
import ./finger { Finger }
import ./gait { Style, short_finger }
import ./rhythm { Rhythm, cycle, phase }
import ./stance { Stance }
import ./svg

table reason(style: Style) -> Str {
  :skate   => "With no finger to walk on, it hitches a ride. Add a long one, or try Snip, Tape, Label or Move."
  :heave   => "One finger does all the work, and the palm scrapes along."
  :claw    => "It can't stand up, so its fingers take turns to haul it."
  :bounce  => "Crooked fingers work like springs, and all push off at once."
  :limp    => "The short fingers take extra steps to keep up with the long."
  :scuttle => "Short fingers patter along in two teams."
  :strut   => "Two long fingers take turns, like legs."
  :ripple  => "Long fingers come down in a wave, from back to front."
}

pub view StepChart(crawler: Frozen<Crawler>, tick: Size) {
  <p class="verdict"><strong>"{crawler.style.title}. "</strong>{reason(crawler.style)}</p>
  if not crawler.legs.is_empty() {
    <div class="scroller" tabindex="0" role="group" aria-label="When each finger is planted">
      <div class="chart">
        <Rows crawler={crawler}/>
        if crawler.style != :skate {
          <div class="sweep"><div class="now" style.left="{phase(tick) * 100.0}%"></div></div>
        }
      </div>
    </div>
  }
  if crawler.style != :skate {
    <footer>
      <p class="order">"Step order: {order_text(crawler.value)}"</p>
      <p>"Color means planted."</p>
    </footer>
  }
}

fn order_text(crawler: Crawler) -> Text {
  crawler.step_order()
    .map(together => together.map(finger => "{finger + 1}").join(" + "))
    .join(" → ")
}

view Rows(crawler: Frozen<Crawler>) {
  <ol>
    for i, leg in crawler.legs key i {
      <li class="tint-{svg.tint(i)}">
        <span class="numeral">"{i + 1}"</span>
        if leg.step is some(step) {
          <span class="build">{build_of(leg.limb.finger)}</span>
          <Holds beat={step.rhythm}/>
        } else {
          <span class="excuse">{excuse(leg, crawler.stance)}</span>
        }
      </li>
    }
  </ol>
}

fn build_of(finger: Finger) -> Str {
  if finger.is_crooked() {
    "crooked"
  } else if finger.length() < short_finger {
    "short"
  } else {
    "long"
  }
}

fn excuse(leg: Leg, held: Stance) -> Text {
  if held.is_too_short(leg.limb.finger) {
    "too short to reach the floor"
  } else if held.needs_tiptoe(leg.limb.finger) {
    "can't stretch far enough to step"
  } else if held.footing(leg.limb) is none {
    "too stubby to take a step"
  } else {
    "too small to keep up"
  }
}

view Holds(beat: Rhythm) {
  <svg viewBox="0 0 {cycle} 1" preserveAspectRatio="none" aria-hidden="true">
    for i, hold in beat.holds() key i { <rect x={hold.0} width={hold.1 - hold.0} height="1"/> }
  </svg>
}
