// Marking the parts of a song to keep, by dragging across it or by typing their times.
import icons { Icon }
import ../rules/clock
import ../rules/press { Press, least_pixels_to_keep }
import ../rules/song { Part, Song }
import ../state/editor
import ./wave { Wave, percent_of }

// The song from end to end, with what's trimmed away dimmed.
pub view WholeSong(item: Song) {
  var pressed: Press? = none
  live whole = Part { from: 0, to: item.length }

  fn second_at(x: F64, width: F64) -> Int {
    (x / width * F64(item.length)).round().to_int_clamped(0, item.length)
  }

  fn stretch(event: PointerEvent) {
    held = @pressed else return
    from = second_at(min(held.start_x, event.x), event.width)
    to = second_at(max(held.start_x, event.x), event.width)

    // Unlike a fade, a part is given up again if the pointer comes back.
    if from == to or held.is_near(event.x) { return editor.abandon() }
    editor.try_song(item.id, song => song.keep(Part { from, to }))
  }

  <div
    class="whole-song"
    tabindex="-1"
    on.pointerdown={if event.button == 0 { @pressed = Press(event.x, least_pixels_to_keep) }}
    on.pointermove={stretch(event)}
    on.pointerup={editor.finish(@pressed.take(), is_wanted: true)}
    on.pointercancel={editor.finish(@pressed.take(), is_wanted: false)}
    on.keydown.escape={editor.finish(@pressed.take(), is_wanted: false)}
  >
    <Wave item={item} shown={@whole} seconds_per_bar={1 + item.length / 150}/>
    <span
      class="trimmed"
      style.left="0"
      style.width="{percent_of(@whole, item.played.from)}%"
    ></span>
    <span class="trimmed" style.left="{percent_of(@whole, item.played.to)}%" style.right="0"></span>
  </div>
}

pub view KeptParts(item: Song) {
  <div class="bar">
    <div class="row" tabindex="-1">
      for keep in item.keeps.sorted_by(keep => keep.from) key (keep.from, keep.to) {
        <StopKeeping id={item.id} keep={keep}/>
      }
      <p class="hint">
        "Drag across the bars to keep a part that you love. No fade can cut into it."
      </p>
    </div>
    <KeepForm item={item}/>
  </div>
}

pub view StopKeeping(id: Int, keep: Part) {
  <button
    class="small kept-part"
    aria-label="Stop keeping {keep.show()}"
    on.click={editor.discard(plan => plan.change_song(id, song => song.release(keep)))}
  >
    <Icon name={icons.lock}/>{keep.show()}<Icon name={icons.x}/>
  </button>
}

view KeepForm(item: Song) {
  var typed_from = ""
  var typed_to = ""
  var is_refused = false

  fn keep() {
    if clock.read(@typed_from) is some(from)
        and clock.read(@typed_to) is some(to)
        and 0 <= from < to <= item.length {
      if not editor.change_song(item.id, song => song.keep(Part { from, to })) { return }
      (@typed_from, @typed_to, @is_refused) = ("", "", false)
    } else {
      @is_refused = true
    }
  }

  <form on.submit={keep()}>
    <input
      class="time"
      aria-label="Keep from"
      placeholder="0:45"
      inputmode="decimal"
      value={edit @typed_from}
    />
    "to"
    <input
      class="time"
      aria-label="Keep until"
      placeholder="1:15"
      inputmode="decimal"
      value={edit @typed_to}
    />
    <button><Icon name={icons.lock}/>"Keep"</button>
    if @is_refused {
      <p class="danger" role="alert">
        "Enter two times in order, up to {clock.show(item.length)}."
      </p>
    }
  </form>
}
