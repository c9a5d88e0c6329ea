// A dialog that adds many songs at once. It adds all of them or none.
import widgets/dialog
import ../rules/plan { most_songs }
import ../rules/song_lines
import ../state/editor

pub view PasteSongs() {
  var is_open = false
  var text = ""
  var problem = ""

  fn add() {
    lines = song_lines.read(@text) catch unreadable {
      @problem = "Line {unreadable.number} needs a title, and then a length from 0:10 to 60:00."
      return
    }

    room = most_songs - editor.current.songs.size
    if lines.size > room {
      @problem = "There's only room for {room} more."
      return
    }

    is_added = editor.change(it => {
      for line in lines { it.add_song(line.title, line.length, line.energy) }
    })

    if is_added { (@is_open, @text, @problem) = (false, "", "") }
  }

  <button class="small" on.click={@is_open = true}>"Paste a list"</button>
  if @is_open {
    <dialog.Dialog aria-label="Paste songs" on.close={@is_open = false}>
      <form on.submit={add()}>
        <h2>"Paste songs"</h2>
        <label>
          "One song on each line"
          <textarea
            rows="8"
            autofocus
            placeholder="Neon Shoelaces 3:24 lively\nPorch Light 3:08 calm"
            value={edit @text}
          ></textarea>
        </label>
        <p class="hint">
          "Give a title, a length, and calm, steady or lively. Without that word, a song is steady."
        </p>
        if not @problem.is_empty() { <p class="danger" role="alert">{@problem}</p> }
        <footer>
          <button type="button" on.click={@is_open = false}>"Cancel"</button>
          <button class="primary" disabled={@text.is_blank()}>"Add these songs"</button>
        </footer>
      </form>
    </dialog.Dialog>
  }
}
