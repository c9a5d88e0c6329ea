// The intervals and the songs, on parallel tracks under one ruler.
import icons { Icon }
import ../rules/clock
import ../rules/outing { Leg }
import ../rules/scale { Scale }
import ../rules/song { Energy }
import ../state/editor
import ../state/preview
import ./song_track { SongTrack }

const marks_in_view = 14

pub view Timeline() {
  var zoom = 1
  live across = Scale(editor.outing.entered, editor.current.leeway)

  <div class="scroller" role="group" aria-label="Timeline" tabindex="0">
    <div id="tracks" class="tracks" style.--zoom={@zoom}>
      <div class="ruler" aria-hidden="true">
        for second in @across.marks(marks_in_view * @zoom) {
          time = clock.show(second)
          <div class="room" style.left="{@across.percent(second)}%" style.--characters={time.size}>
            <span>{time}</span>
          </div>
        }
      </div>
      <ol class="legs" aria-label="Intervals">
        for at, leg in editor.outing.legs() key at { <LegBlock leg={leg} across={@across}/> }
      </ol>
      <Cues across={@across}/>
      <SongTrack across={@across}/>
      <div class="after-home" style.left="{@across.percent(editor.outing.duration())}%">
        <Icon name={icons.house}/>
      </div>
      if preview.second > 0 {
        <div class="playhead" style.left="{@across.percent(preview.second)}%"></div>
      }
      <div class="turn-line" style.left="{@across.percent(editor.outing.turn)}%">
        <span>"Turn {clock.show(editor.outing.turn)}"</span>
      </div>
    </div>
  </div>
  <div class="bar hint">
    <p>"Drag a song to move it, or its right edge to trim it. Click it to mark parts to keep."</p>
    <div class="legend">
      for energy in Energy.all { <span class="tone-{energy.name}">{energy.label}</span> }
      <div class="segmented">
        for times in [1, 2, 4] {
          <button
            class="small"
            aria-label="Zoom {times}×"
            aria-pressed={@zoom == times}
            on.click={@zoom = times}
          >
            "{times}×"
          </button>
        }
      </div>
    </div>
  </div>
}

view LegBlock(leg: Leg, across: Scale) {
  <li class="leg tone-{leg.gait.name}" style.width="{across.percent(leg.end - leg.start)}%">
    <b>"{leg.gait.label} "</b>
    <span>
      {clock.show(leg.end - leg.start)}
      if leg.nudge > 0 { <small>" +{leg.nudge}s"</small> }
      if leg.nudge < 0 { <small>" −{-leg.nudge}s"</small> }
    </span>
  </li>
}

// Between the tracks, each switch has a note if a song changes there, and a cross if none does.
view Cues(across: Scale) {
  <div class="cues">
    for at, leg in editor.outing.legs() key at {
      if at == 0 { continue }
      is_cued = editor.outing.is_cued(leg.start)
      words = "{if is_cued { "Song change" } else { "No song change" }} at {clock.show(leg.start)}"
      <span
        class="cue"
        class.cued={is_cued}
        style.left="{across.percent(leg.start)}%"
        role="img"
        aria-label={words}
        data-tip={words}
      >
        <Icon name={if is_cued { icons.music } else { icons.x }}/>
      </span>
    }
  </div>
}
