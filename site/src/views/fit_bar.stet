// Says how well the music fits, and offers to improve it.
import icons { Icon }
import widgets/toasts
import ../rules/clock
import ../rules/fit { Fit }
import ../rules/intros
import ../rules/search { Freedom }
import ../rules/song { Song }
import ../rules/suggest
import ../state/editor
import ../state/shelf

action apply_suggestion(freedom: Freedom) {
  skip if running

  // The search holds up the page for a moment, so let the buttons show that they're busy first.
  await sleep(30ms)
  await shelf.check_again()
  seed = u64(Random.below(1_000_000))
  before = copy editor.current
  if not editor.change(plan => plan = suggest.improve(plan, shelf.lost, freedom, seed)) { return }
  if editor.current == before {
    toasts.show("No better fit was found, so nothing has changed.")
  }
}

fn skip_intros() {
  var changed = 0
  if not editor.change(plan => changed = intros.skip(edit plan)) { return }
  toasts.show(match changed {
    0 => "No intro could be skipped, so nothing has changed."
    1 => "Skipped the intro of 1 song."
    else => "Skipped the intros of {changed} songs."
  })
}

pub view FitBar() {
  live found = fit.of(editor.current)
  live has_nothing_to_fit = editor.current.songs.is_empty() or editor.outing.entered.is_empty()

  <div class="bar">
    <div class="scores" aria-live="polite">
      <Score part={@found.cued} whole={@found.switches} figure="{@found.cued} of {@found.switches}">
        "switches fall on a song change"
      </Score>
      <Score
        part={@found.lively_running}
        whole={@found.running}
        figure="{@found.lively_percent()}%"
      >
        "of the running has a lively song"
      </Score>
    </div>
    if not @has_nothing_to_fit and advice(@found, editor.current.songs) is some(words) {
      <p class="advice">{words}</p>
    }
    <div class="row">
      <button
        disabled={@has_nothing_to_fit}
        data-tip="Start the lively songs up to 0:20 in, and keep every time on the card"
        on.click={skip_intros()}
      >
        "Skip the intros"
      </button>
      <button
        disabled={@has_nothing_to_fit}
        data-tip="Choose fade points, and keep your order"
        on.click={apply_suggestion(:fades_only)}
      >
        "Fit fades only"
      </button>
      <button
        class="primary"
        disabled={@has_nothing_to_fit}
        aria-busy={apply_suggestion.running}
        data-tip="Choose an order and fade points"
        on.click={apply_suggestion(:order_and_fades)}
      >
        <Icon name={icons.sparkles}/>"Suggest a fit"
      </button>
    </div>
  </div>
}

// Says so if the playlist needs more songs, or livelier ones.
fn advice(found: Fit, songs: [Song]) -> Text? {
  if found.silence > 0 {
    return "The music stops {clock.show(found.silence)} before you're home. Add a song, or trim less."
  }

  if songs.size <= found.switches {
    return "You have {found.switches + 1} intervals and {songs.size.with_noun("song", "songs")}. Add more to cue every switch."
  }

  lacking = found.running - songs.sum(song => if song.energy == :lively { song.length } else { 0 })
  if lacking > 0 {
    return "The running needs at least {clock.show(lacking)} more of lively music."
  }

  none
}

view Score(part: Int, whole: Int, figure: Str, children: view()) {
  <p class="score">
    <svg viewBox="0 0 40 40" aria-hidden="true">
      <circle cx="20" cy="20" r="16"/>
      <circle
        class="filled"
        cx="20"
        cy="20"
        r="16"
        pathLength="100"
        stroke-dasharray="{100 * part / max(whole, 1)} 100"
      />
    </svg>
    <span><b>"{figure} "</b>children()</span>
  </p>
}
