// The timeline's track of songs.
import ../rules/clock
import ../rules/scale { Scale }
import ../rules/song { Song }
import ../state/editor
import ./wave { Wave }

pub view SongTrack(across: Scale) {
  <ul class="clips" aria-label="Songs on the timeline">
    for play in editor.trip.heard() key play.song.id {
      <li><Clip item={play.song} across={across}/></li>
    }
  </ul>
}

view Clip(item: Song, across: Scale) {
  <div
    class="clip tone-{item.energy.name}"
    style.width="{across.percent(item.played.seconds())}cqw"
  >
    <div class="face">
      <b>{item.title}</b>
      <small>{clock.show(item.played.seconds())}</small>
      <Wave item={item} shown={item.played}/>
    </div>
  </div>
}
