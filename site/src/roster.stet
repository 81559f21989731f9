// A card for each hand on the crew.
import icons { Icon }
import ./crew
import ./robot { Robot }
import ./saved_crew { Unread }
import ./sharing
import ./worker { Worker }

pub view Roster() {
  <section aria-labelledby="crew-title" tabindex="-1">
    <h2 id="crew-title">"The crew ({crew.workers.size})"</h2>
    if notice(crew.unread) is some(words) { <p class="alert warning" role="status">{words}</p> }
    if crew.workers.is_empty() {
      <p>"Nobody has come to work. Scribble a hand, and send it in."</p>
    }
    <ul>
      for hand in crew.workers { <Card hand={hand}/> }
    </ul>
  </section>
}

fn notice(unread: Unread) -> Text? {
  match unread {
    :nothing => none
    :hands(count) => "{count.with_noun("saved hand")} couldn't be read."
    :whole_crew => "The saved crew couldn't be read, so the regulars are standing in."
  }
}

view Card(hand: Worker) {
  live scale = hand.room.scale_to_fit(156.0, 92.0, 0.45)

  <li class="panel member">
    <svg class="picture" viewBox="0 0 180 120" aria-hidden="true" style.--paint={hand.paint.color}>
      <rect y="100" width="180" height="20"/>
      <g transform="translate({90.0 - hand.room.center().x * @scale} 106) scale({@scale})">
        <Robot crawler={hand.crawler} tick={0}/>
      </g>
    </svg>
    <h3>{hand.name}</h3>
    <p>"{hand.crawler.style.title} · {hand.crawler.legs.size.with_noun("finger")}"</p>
    <div>
      <button class="ghost small" aria-label="Remix {hand.name}" on.click={sharing.remix(hand.id)}>
        <Icon name={icons.pencil}/>"Remix"
      </button>
      <button
        class="ghost icon small"
        aria-label="Copy a link to {hand.name}"
        data-tip="Copy a link"
        on.click={sharing.copy_link(hand.id)}
      >
        <Icon name={icons.link}/>
      </button>
      <button
        class="ghost icon small"
        aria-label="Retire {hand.name}"
        data-tip="Retire"
        on.click={crew.retire(hand.id)}
      >
        <Icon name={icons.trash_2}/>
      </button>
    </div>
  </li>
}
