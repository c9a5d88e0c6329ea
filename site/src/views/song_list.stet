// All of her songs in playing order, including the spares that start after she's home.
import icons { Icon }
import extra/sortable { Sortable }
import ../rules/clock
import ../rules/outing { Play }
import ../rules/song { Song }
import ../state/editor
import ../state/selection
import ../state/shelf
import ./add_files { AddFiles }
import ./add_song { AddSong }
import ./made_up { MadeUp }
import ./paste_songs { PasteSongs }

pub view SongList() {
  live plays = editor.outing.plays

  <section class="panel stack" aria-label="Your songs" tabindex="-1">
    <div class="bar">
      <h2>"Your songs"</h2>
      <div class="row">
        <PasteSongs/>
        <RemoveAll/>
      </div>
    </div>
    if @plays.is_empty() {
      <p class="empty">"No songs yet. Add lively ones to run to, and calm ones to walk to."</p>
    }
    <MadeUp/>
    <Sortable
      class="songs"
      items={@plays}
      id={play => play.song.id}
      name={play => play.song.title}
      label="Playlist"
      on.move={editor.change(plan => plan.move_song(value.id, value.to.index))}
    >
      view row(play) { <SongRow play={play}/> }
    </Sortable>
    <AddFiles/>
    <AddSong/>
  </section>
}

view SongRow(play: Play) {
  item = play.song
  is_spare = play.start >= editor.outing.duration()

  <div class="song tone-{item.energy.name}" class.spare={is_spare}>
    <button class="plain title" on.click={selection.open(item.id)}>{item.title}</button>
    <span class="energy">{item.energy.label}</span>
    <span class="starts">
      if is_spare { "spare" } else { "at {clock.show(play.start)}" }
    </span>
    <RemoveSong item={item}/>
    if shelf.is_noted_as_fileless(item) { <p class="no-file hint">"No file"</p> }
    if editor.outing.misses_kept_part(play) {
      <p class="missed hint">"You'll be home before a kept part ends"</p>
    }
  </div>
}

pub view RemoveSong(item: Song) {
  <button
    class="ghost icon small"
    aria-label="Remove {item.title}"
    on.click={editor.discard(plan => plan.remove_song(item.id))}
  >
    <Icon name={icons.x}/>
  </button>
}

pub view RemoveAll() {
  <button
    class="ghost small"
    disabled={editor.current.songs.is_empty()}
    on.click={editor.discard(plan => plan.remove_all_songs())}
  >
    "Remove all"
  </button>
}
