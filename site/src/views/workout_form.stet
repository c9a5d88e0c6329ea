// Where she enters her intervals and her paces.
import icons { Icon }
import ../rules/nudge { Leeway }
import ../rules/presets { Preset }
import ../rules/route { fastest_pace, slowest_pace }
import ../rules/workout { Round, longest_interval, shortest_run }
import ../state/editor
import ./time_field { TimeField }

const most_rounds = 8
const leeways: List<Leeway> = [0, 5, 10, 20, 30]

pub view WorkoutForm() {
  live entered = editor.current.workout

  <section class="panel stack" aria-label="Your workout">
    <h2>"Your workout"</h2>
    <PresetChoice/>
    <div class="pair">
      <label>
        "Warm-up walk"
        <TimeField
          seconds={@entered.warm_up}
          least={0}
          most={longest_interval}
          on.set={editor.change(plan => plan.workout.warm_up = value)}
        />
      </label>
      <label>
        "Cool-down walk"
        <TimeField
          seconds={@entered.cool_down}
          least={0}
          most={longest_interval}
          on.set={editor.change(plan => plan.workout.cool_down = value)}
        />
      </label>
    </div>
    <Rounds rounds={@entered.rounds}/>
    <PaceFields/>
    <LeewayChoice/>
  </section>
}

view PresetChoice() {
  live matching = Preset.all.first_where(preset => preset.workout() == editor.current.workout)

  <select
    aria-label="Ready-made workout"
    value={@matching}
    on.change={if value is some(preset) { editor.change(plan => plan.workout = preset.workout()) }}
  >
    <option value="" disabled>"Your own intervals"</option>
    for preset in Preset.all { <option value={preset.name}>{preset.label}</option> }
  </select>
}

view Rounds(rounds: [Round]) {
  fn add_round() {
    editor.change(plan => plan.workout.rounds.push(Round { run: 60, walk: 90 }))
  }

  <div class="rounds" tabindex="-1">
    if not rounds.is_empty() {
      <div class="round" aria-hidden="true">
        <b class="tone-run">"Run"</b><b class="tone-walk">"Then walk"</b><b>"Times"</b>
      </div>
    }
    for at, round in rounds key at { <RoundRow at={at} round={round} count={rounds.size}/> }
    <button class="small" disabled={rounds.size >= most_rounds} on.click={add_round()}>
      <Icon name={icons.plus}/>"Add a round"
    </button>
  </div>
}

view RoundRow(at: Int, round: Round, count: Int) {
  <div class="round">
    <TimeField
      aria-label="Run in round {at + 1}"
      seconds={round.run}
      least={shortest_run}
      most={longest_interval}
      on.set={editor.change(plan => plan.workout.rounds[at].run = value)}
    />
    <TimeField
      aria-label="Walk in round {at + 1}"
      seconds={round.walk}
      least={0}
      most={longest_interval}
      on.set={editor.change(plan => plan.workout.rounds[at].walk = value)}
    />
    <select
      aria-label="Times to do round {at + 1}"
      value={round.repeats}
      on.change={editor.change(plan => plan.workout.rounds[at].repeats = value)}
    >
      for times in 1..=workout.most_repeats { <option value={times}>"× {times}"</option> }
    </select>
    // With this key, a double click's second half finds a new button, and so is dropped.
    <button
      key={count}
      class="ghost icon"
      aria-label="Remove round {at + 1}"
      on.click={editor.change(plan => plan.workout.rounds.remove_range(at, at + 1))}
    >
      <Icon name={icons.x}/>
    </button>
  </div>
}

view PaceFields() {
  live paces = editor.current.paces

  <h2>"Your paces " <small>"in minutes per km"</small></h2>
  <div class="pair">
    <label>
      "Running pace"
      <TimeField
        seconds={@paces.run}
        least={fastest_pace}
        most={slowest_pace}
        on.set={editor.change(plan => plan.paces.run = value)}
      />
    </label>
    <label>
      "Walking pace"
      <TimeField
        seconds={@paces.walk}
        least={fastest_pace}
        most={slowest_pace}
        on.set={editor.change(plan => plan.paces.walk = value)}
      />
    </label>
  </div>
  if @paces.walk < @paces.run {
    <p class="alert warning">"That has you walking faster than you run. Are the two swapped?"</p>
  }
}

view LeewayChoice() {
  <h2>"Leeway for the music"</h2>
  <select
    aria-label="Leeway"
    value={editor.current.leeway}
    on.change={editor.change(plan => plan.leeway = value)}
  >
    for seconds in leeways {
      <option value={seconds}>
        if seconds == 0 { "None: keep my intervals exact" } else { "Up to {seconds} seconds" }
      </option>
    }
  </select>
  <p class="hint">
    "To meet a song change, a run may end this much early, or a walk this much late. "
    "A run never gets longer, and a walk never gets shorter."
  </p>
}
