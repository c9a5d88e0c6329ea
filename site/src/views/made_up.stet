// Says how many of her songs are made up, and offers to remove them.
import ../rules/made_up_songs { is_made_up }
import ../state/editor

pub view MadeUp() {
  live count = editor.current.songs.count(is_made_up)

  if @count > 0 {
    <div class="made-up">
      <p>"{@count.with_noun("song is", "songs are")} made up."</p>
      <button class="small" on.click={editor.discard(plan => plan.remove_made_up_songs())}>
        "Remove the made-up songs"
      </button>
    </div>
  }
}
