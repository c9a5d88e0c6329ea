// The card that she prints or copies, and takes with her.
import icons { Icon }
import widgets/toasts
import ../rules/card { Cue }
import ../rules/clock
import ../rules/made_up_songs { is_made_up }
import ../state/editor
import ./made_up { MadeUp }

action copy_card() {
  skip if running

  if await Clipboard.write(card.as_text(editor.outing)) {
    toasts.show("The card is copied.", kind: :success)
  } else {
    toasts.show("This browser wouldn't copy the card.", kind: :error)
  }
}

pub view PocketCard() {
  live is_blank = editor.outing.entered.is_empty()

  <section class="panel stack printed" aria-label="Pocket card" tabindex="-1">
    <div class="bar">
      <h2>"Pocket card"</h2>
      <div class="row">
        <button class="small" disabled={@is_blank} on.click={copy_card()}>
          <Icon name={icons.clipboard}/>"Copy"
        </button>
        <button class="small" disabled={@is_blank} on.click={Window.print()}>
          <Icon name={icons.printer}/>"Print"
        </button>
      </div>
    </div>
    if editor.outing.heard().any(play => is_made_up(play.song)) { <MadeUp/> }
    if @is_blank {
      <p class="empty">"Add a round to your workout to get a card."</p>
    } else {
      <Card/>
    }
    <p class="hint">
      "The mix follows this card. To use another player instead, give each song the start and stop times on the right."
    </p>
  </section>
}

view Card() {
  (lead, name, detail) = card.headline(editor.outing)

  <article class="pocket">
    <header>
      <p>{lead}</p>
      <h3>{name}</h3>
      <p>{detail}</p>
    </header>
    <ol>
      for at, cue in card.cues(editor.outing) key at { <CueLine cue={cue}/> }
    </ol>
  </article>
}

view CueLine(cue: Cue) {
  <li class.turning={cue.call == :turn}>
    <span class="when">"{clock.show(cue.second)} "</span>
    if cue.call is some(call) { <b class="tone-{call.name}">"{call.label} "</b> }
    if cue.song is some(song) {
      <span class="what">"{song.title} "</span>
      <small>{song.played.show()}</small>
    }
    if cue.song is none and (cue.call == :run or cue.call == :walk) {
      <small class="what">"by your watch"</small>
    }
    if cue.call == :turn {
      <span class="what">"{editor.outing.show_way_out()} out"</span>
    }
    if cue.call == :home {
      <span class="what">"{editor.outing.show_length()} in all"</span>
    }
  </li>
}
