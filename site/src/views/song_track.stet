// The timeline's track of songs, where they're reordered and trimmed by dragging.
import page
import extra/sortable { Sortable }
import ../rules/clock
import ../rules/press { Press, least_pixels_to_fade }
import ../rules/scale { Scale }
import ../rules/snap
import ../rules/song { Song }
import ../state/editor
import ../state/selection
import ./wave { Wave }

const snap_pixels = 7.0

// A press on a fade-out's handle, and how long its song played then.
type Grip { press: Press, seconds: Int, seconds_per_pixel: F64 }

pub view SongTrack(across: Scale) {
  live songs = editor.outing.heard().map(play => play.song)

  <Sortable
    class="clips"
    items={@songs}
    id={item => item.id}
    name={item => item.title}
    label="Songs on the timeline"
    flow={:across}
    on.move={editor.change(plan => plan.move_song(value.id, value.to.index))}
  >
    view row(item) { <Clip item={item} across={across}/> }
  </Sortable>
}

view Clip(item: Song, across: Scale) {
  <div
    class="clip tone-{item.energy.name}"
    style.width="{across.percent(item.played.seconds())}cqw"
  >
    <div
      class="face"
      role="button"
      tabindex="0"
      aria-label="Open {item.title}"
      class.open={selection.selected?.id == item.id}
      data-tip="{item.title}, {item.played.show()}"
      on.click={selection.open(item.id)}
      on.keydown.enter={selection.open(item.id)}
      on.keydown.space.prevent={selection.open(item.id)}
    >
      <b>{item.title}</b>
      <small>{clock.show(item.played.seconds())}</small>
      <Wave item={item} shown={item.played}/>
    </div>
    <FadeHandle item={item} across={across}/>
  </div>
}

view FadeHandle(item: Song, across: Scale) {
  var grip: Grip? = none

  fn grab(event: PointerEvent) {
    // Otherwise the track would take this for the start of a move.
    event.stop_propagation()
    if event.button != 0 { return }
    tracks = page.rect("#tracks") else return
    @grip = Grip {
      press: Press(event.client_x, least_pixels_to_fade),
      seconds: item.played.seconds(),
      seconds_per_pixel: F64(across.seconds) / tracks.width,
    }
  }

  fn follow(event: PointerEvent) {
    held = @grip else return
    moved = held.press.moved_to(event.client_x)
    @grip = Grip { ..held, press: moved }
    if moved.stage != :dragged { return }
    dragged = held.seconds + held.to_seconds(event.client_x - moved.start_x)
    seconds = snap.to_switch(editor.current, item.id, dragged, held.to_seconds(snap_pixels))
    editor.try_song(item.id, song => song.fade_out_at(song.played.from + seconds))
  }

  fn step(seconds: Int) {
    editor.change_song(item.id, song => song.fade_out_at(song.played.to + seconds))
  }

  <div
    class="fade-handle"
    role="slider"
    tabindex="0"
    aria-label="Fade-out of {item.title}"
    aria-valuemin={0}
    aria-valuemax={item.length}
    aria-valuenow={item.played.to}
    aria-valuetext={clock.show(item.played.to)}
    on.pointerdown={grab(event)}
    on.pointermove={follow(event)}
    on.pointerup={editor.finish(@grip.take(), is_wanted: true)}
    on.pointercancel={editor.finish(@grip.take(), is_wanted: false)}
    on.keydown.escape={editor.finish(@grip.take(), is_wanted: false)}
    on.keydown.left.prevent={step(-1)}
    on.keydown.right.prevent={step(1)}
  ></div>
}

fn Grip.to_seconds(self, pixels: F64) -> Int {
  (pixels * @seconds_per_pixel).round().to_int_clamped(-song.longest_song, song.longest_song)
}
