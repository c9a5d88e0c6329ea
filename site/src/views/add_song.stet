// The form that adds one song to the end of the playlist.
import icons { Icon }
import ../rules/clock
import ../rules/plan { most_songs }
import ../rules/song { Energy, SongLength }
import ../state/editor

pub view AddSong() {
  var title = ""
  var length = ""
  var energy = Energy.lively
  var problem = ""

  fn refuse(why: Str, field: Str) {
    @problem = why
    Window.focus(field)
  }

  fn add() {
    if editor.current.songs.size >= most_songs {
      return refuse("A playlist holds {most_songs} songs. Remove one first.", "new-title")
    }

    if @title.is_blank() { return refuse("Give the song a title.", "new-title") }
    seconds = SongLength.of(clock.read(@length) else 0) else return refuse(
      "Enter its length as minutes and seconds, from 0:10 to 60:00.",
      "new-length",
    )

    if not editor.change(it => it.add_song(@title.trim(), seconds, @energy)) { return }
    (@title, @length, @problem) = ("", "", "")
    Window.focus("new-title")
  }

  <form on.submit={add()}>
    <input
      id="new-title"
      class="whole"
      aria-label="New song's title"
      placeholder="Title of a new song"
      autocomplete="off"
      value={edit @title}
    />
    <input
      id="new-length"
      class="time"
      aria-label="New song's length"
      placeholder="3:30"
      inputmode="decimal"
      autocomplete="off"
      value={edit @length}
    />
    <select aria-label="New song's energy" value={edit @energy}>
      for choice in Energy.all { <option value={choice.name}>{choice.label}</option> }
    </select>
    <button><Icon name={icons.plus}/>"Add song"</button>
    if not @problem.is_empty() { <p class="whole danger" role="alert">{@problem}</p> }
  </form>
}
