import icons { Icon }
import widgets/dialog
import widgets/shortcuts
import widgets/toasts
import widgets/tooltips
import ./rules/plan { Plan }
import ./rules/song { Song }
import ./state/decoder
import ./state/editor
import ./state/mixer
import ./state/selection
import ./views/fit_bar { FitBar }
import ./views/keeps { StopKeeping }
import ./views/made_up { MadeUp }
import ./views/mix_bar { MixBar }
import ./views/pocket_card { PocketCard }
import ./views/song_editor { SongEditor }
import ./views/song_list { RemoveAll, RemoveSong, SongList }
import ./views/timeline { Timeline }
import ./views/trip { Trip }
import ./views/workout_form { WorkoutForm }

// Every edit has to keep her songs and kept parts, but for those of these four buttons.
claim never uses editor.discard except [StopKeeping, RemoveSong, RemoveAll, MadeUp]

// A kept part is only released by its "Stop keeping" button.
claim never uses Song.release except [StopKeeping]

// A song is only removed by a button that says so.
claim never uses Plan.remove_song except [RemoveSong]
claim never uses Plan.remove_all_songs except [RemoveAll]
claim never uses Plan.remove_made_up_songs except [MadeUp]

// Nor can an edit drop a song's kept parts by making the song afresh.
claim never uses Song.new except [Plan.add_song]

// Only the mix decodes a file without screening it, since its files were screened as they were
// added.
claim never uses decoder.decode_for_two_ears except [mixer.save]

type Shortcut = undo | redo

const commands = [
  shortcuts.Command { id: Shortcut.undo, label: "Undo", keys: "mod+z" },
  shortcuts.Command { id: Shortcut.redo, label: "Redo", keys: "mod+shift+z" },
]

view Page() {
  var listener = shortcuts.Listener()

  fn hear_key(event: KeyEvent) {
    match @listener.press(event, commands) else return {
      :undo => editor.step_back()
      :redo => editor.step_forward()
    }
  }

  <main class="page" on.keydown={hear_key(event)}>
    <Masthead/>
    if editor.is_unreadable {
      <p class="alert warning">"Your saved plan couldn't be read, so this is the sample."</p>
    }
    <Trip/>
    <section class="panel stack" aria-label="Intervals and music">
      <FitBar/>
      <Timeline/>
      if selection.selected is some(item) { <SongEditor key={item.id} item={item}/> }
    </section>
    <MixBar/>
    <div class="desk">
      <WorkoutForm/>
      <SongList/>
      <PocketCard/>
    </div>
    <dialog.ConfirmDialog/>
    <toasts.ToastList/>
    <tooltips.Tooltips/>
  </main>
}

view Masthead() {
  <header class="bar">
    <hgroup>
      <h1>
        <span class="tone-run">"Run "</span><span class="tone-walk">"Walk "</span>"Playlist Fitter"
      </h1>
      <p>"Let the music tell you when to run, when to walk and when to turn for home."</p>
    </hgroup>
    <div class="row">
      <button class="ghost" disabled={not editor.can_undo} on.click={editor.step_back()}>
        <Icon name={icons.undo_2}/>"Undo"
      </button>
      <button class="ghost" disabled={not editor.can_redo} on.click={editor.step_forward()}>
        <Icon name={icons.redo_2}/>"Redo"
      </button>
    </div>
  </header>
}
