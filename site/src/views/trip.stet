// The trip out and back, with a dot that previews it.
import icons { Icon }
import ../rules/clock
import ../rules/trail
import ../state/editor
import ../state/preview
import ./scenery { Flag, House, Landscape }

pub view Trip() {
  live outing = editor.outing

  <section class="panel trip" aria-label="Trip preview">
    <div class="scene">
      <Landscape/>
      <Trail/>
      <p class="caption total">
        <b>"{@outing.show_length()} "</b>"in {clock.show(@outing.duration())}, out and back"
      </p>
      <p class="caption turn">
        <b>"Turn at {clock.show(@outing.turn)} "</b>"{@outing.show_way_out()} from home"
      </p>
      <Marker progress={0.0} class="landmark"><House/></Marker>
      <Marker progress={0.5} class="landmark"><Flag/></Marker>
      <Dot/>
    </div>
    <Player/>
  </section>
}

view Trail() {
  live outing = editor.outing

  <svg class="trail" viewBox="0 0 100 100" preserveAspectRatio="none" aria-hidden="true">
    <path class="verge" d={trail.path(0.0, 1.0)}/>
    for at, leg in @outing.legs() key at {
      <path
        class="tone-{leg.gait.name}"
        d={trail.path(@outing.progress_at(leg.start), @outing.progress_at(leg.end))}
      />
    }
  </svg>
}

view Marker(progress: F64, children: view(), ...div) {
  live at = trail.point(progress)

  <div style.left="{@at.x}%" style.top="{@at.y}%" ...>children()</div>
}

view Dot() {
  live gait = editor.outing.leg_at(preview.second)?.gait else :walk

  <Marker progress={editor.outing.progress_at(preview.second)} class="dot tone-{@gait.name}"/>
}

view Player() {
  live duration = editor.outing.duration()

  <div class="player">
    <button disabled={@duration == 0} on.click={preview.toggle()}>
      if preview.is_playing {
        <Icon name={icons.pause}/>"Pause"
      } else {
        <Icon name={icons.play}/>"Preview"
      }
    </button>
    <input
      type="range"
      aria-label="Time into the trip"
      aria-valuetext={clock.show(preview.second)}
      min="0"
      max={@duration}
      value={preview.second}
      on.input={preview.seek(value)}
    />
    <Now second={preview.second}/>
  </div>
}

view Now(second: Int) {
  live outing = editor.outing

  <p class="now">
    <b>{clock.show(second)}</b>
    if @outing.leg_at(second) is some(leg) {
      <b class="tone-{leg.gait.name}">
        "{leg.gait.label}, {if second < @outing.turn { "outward" } else { "homeward" }}"
      </b>
    } else {
      <b>"Home"</b>
    }
    <span><Icon name={icons.music}/>{@outing.title_at(second)}</span>
  </p>
}
