// Which song is open for editing.
import ../rules/song { Song }
import ./editor

var selected_id: Int? = none

pub live selected: Song? = editor.current.songs.first_where(song => song.id == @selected_id)

pub action open(id: Int) {
  restart if running

  @selected_id = id
  await next_draw()
  Window.focus("song-editor")
  Window.scroll_into_view("song-editor")
}

pub fn clear() { @selected_id = none }

// A removed song's id may be given to a new one, which mustn't open by itself.
task forget_removed_song {
  run while @selected_id is not none and @selected is none

  clear()
}
