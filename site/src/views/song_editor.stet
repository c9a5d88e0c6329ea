// The song that's open: its details, its fade points and its kept parts.
import icons { Icon }
import uploads
import widgets/range_slider { Range }
import widgets/toasts
import ../rules/clock
import ../rules/press { Press, least_pixels_to_fade }
import ../rules/song { Energy, Song, SongLength, longest_song, shortest_play }
import ../state/editor
import ../state/intake
import ../state/selection
import ../state/shelf
import ./keeps { KeptParts, WholeSong }
import ./time_field { TimeField }

pub view SongEditor(item: Song) {
  <section
    id="song-editor"
    class="tone-{item.energy.name}"
    aria-label="Edit {item.title}"
    tabindex="-1"
  >
    <div class="fields">
      <Details item={item}/>
      <FadeFields item={item}/>
      <ChooseFile item={item}/>
      <button on.click={selection.clear()}>"Done"</button>
    </div>
    <div>
      <WholeSong item={item}/>
      <FadeSlider item={item}/>
    </div>
    <KeptParts item={item}/>
  </section>
}

view Details(item: Song) {
  fn rename(title: Str) {
    if title.is_blank() { return toasts.show("A song needs a title.", kind: :warning) }
    editor.change_song(item.id, song => song.title = title.trim())
  }

  fn set_length(length: SongLength) {
    // Its file may have arrived while she was typing.
    if editor.current.song(item.id)?.has_file(shelf.lost) == true { return }
    if not item.can_have_length(length) {
      return toasts.show("That would cut a kept part. Stop keeping it first.", kind: :warning)
    }

    editor.change_song(item.id, song => song.set_length(length))
  }

  <label class="title">"Title" <input value={item.title} on.change={rename(value)}/></label>
  <label>
    "Energy"
    <select
      value={item.energy}
      on.change={editor.change_song(item.id, song => song.energy = value)}
    >
      for choice in Energy.all { <option value={choice.name}>{choice.label}</option> }
    </select>
  </label>
  <label>
    "Length"
    <TimeField
      seconds={item.length}
      least={shortest_play}
      most={longest_song}
      disabled={item.has_file(shelf.lost)}
      on.set={set_length(value)}
    />
  </label>
}

view ChooseFile(item: Song) {
  <uploads.FileButton
    multiple={false}
    aria-busy={intake.choose_file.running_for(item.id)}
    on.files={for file in value { intake.choose_file(item.id, file) }}
  >
    <Icon name={icons.file_music}/>
    if item.has_file(shelf.lost) { "Replace its file" } else { "Choose its file" }
  </uploads.FileButton>
}

view FadeFields(item: Song) {
  fn explain(wanted: Int, allowed: Int?) {
    if allowed is some(second) and second != wanted {
      toasts.show("The fade stops at {clock.show(second)}, to spare a kept part.")
    }
  }

  fn fade_in_at(second: Int) {
    if not editor.change_song(item.id, song => song.fade_in_at(second)) { return }
    explain(second, selection.selected?.played.from)
  }

  fn fade_out_at(second: Int) {
    if not editor.change_song(item.id, song => song.fade_out_at(second)) { return }
    explain(second, selection.selected?.played.to)
  }

  <label>
    "Fade in at"
    <TimeField
      seconds={item.played.from}
      least={0}
      most={item.played.to - shortest_play}
      on.set={fade_in_at(value)}
    />
  </label>
  <label>
    "Fade out at"
    <TimeField
      seconds={item.played.to}
      least={item.played.from + shortest_play}
      most={item.length}
      on.set={fade_out_at(value)}
    />
  </label>
}

fn played_range(item: Song) -> Range { Range { low: item.played.from, high: item.played.to } }

view FadeSlider(item: Song) {
  var thumbs = played_range(item)
  var pressed: Press? = none

  task follow_song {
    restart on item.played

    @thumbs = played_range(item)
  }

  fn slide() {
    // A press on the track moves a thumb while it's still, so only a slip is ignored.
    if @pressed?.stage != :slipped {
      editor.try_song(item.id, song => {
        song.fade_in_at(@thumbs.low)
        song.fade_out_at(@thumbs.high)
      })
    }

    // A thumb that slipped, or was pushed into a kept part, goes back to its fade.
    @thumbs = played_range(selection.selected else return)
  }

  fn cancel() {
    @pressed = none
    editor.abandon()
  }

  <range_slider.Slider
    class="fades"
    aria-label="Fade points"
    low_label="Fade-in second"
    high_label="Fade-out second"
    max={item.length}
    value={edit @thumbs}
    on.input={slide()}
    on.change={editor.settle()}
    on.pointerdown={if event.button == 0 { @pressed = Press(event.client_x, least_pixels_to_fade) }}
    on.pointermove={@pressed = @pressed.map(held => held.moved_to(event.client_x))}
    on.pointerup={@pressed = none}
    on.pointercancel={cancel()}
  />
}
