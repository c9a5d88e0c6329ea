// Saves the workout as one file to run to.
import icons { Icon }
import ../rules/card { Call }
import ../rules/clock
import ../rules/mix { MixRefusal, longest_mix }
import ../rules/wav
import ../state/mixer
import ../state/speaker

pub view MixBar() {
  live seconds = if mixer.save.running { mixer.seconds } else { mixer.planned.seconds }
  live refusal = if mixer.save.running { none } else { mixer.planned.refusal() }

  fn cancel() {
    mixer.save.stop()
    Window.focus("save-mix")
  }

  <section class="panel stack" aria-label="Your mix">
    <div class="bar">
      <div class="about">
        <h2>"Your mix"</h2>
        <p class="hint">
          "Your songs and the calls, in one file. Press play at your door, and put the phone away."
        </p>
      </div>
      <HearCalls/>
      <div class="row">
        <p class="mix-size" class.danger={@refusal == :too_long_to_save}>
          {describe(@seconds, @refusal)}
        </p>
        <button
          id="save-mix"
          class="primary"
          disabled={@refusal is not none}
          aria-busy={mixer.save.running}
          on.click={mixer.save()}
        >
          <Icon name={icons.download}/>"Save the mix"
        </button>
      </div>
    </div>
    if mixer.save.running {
      <div class="saving">
        <progress aria-label="Saving the mix" max={@seconds} value={mixer.seconds_done}></progress>
        <span class="hint">"{clock.show(mixer.seconds_done)} of {clock.show(@seconds)}"</span>
        <button class="small" on.click={cancel()}>"Cancel"</button>
      </div>
    }
  </section>
}

view HearCalls() {
  <div class="calls" role="group" aria-label="Hear the calls">
    <span class="hint">"Hear the calls"</span>
    for call in [Call.run, :walk, :turn, :home] {
      <button
        class="small tone-{call.name}"
        aria-label="Hear the {call.label} call"
        on.click={speaker.play(call)}
      >
        <Icon name={icons.volume_2}/>{call.label}
      </button>
    }
  </div>
}

fn describe(seconds: Int, refusal: MixRefusal?) -> Text {
  match refusal {
    none => "{clock.show(seconds)}, {wav.show_size(seconds)}"
    some(:no_workout) => "Your workout is empty. Add a round to get a mix."
    some(:too_long_to_save) =>
      "This mix would be {clock.show(seconds)}, and the most is {clock.show(longest_mix)}."
  }
}
