// Makes the mix a second at a time, and downloads it.
import browser
import worker
import widgets/dialog
import widgets/toasts
import ../rules/mix { Mix }
import ../rules/song { FileKey, Song }
import ../rules/wav
import ./decoder
import ./editor
import ./shelf

type Mishap = unreadable(Song) | no_worker | no_room

pub live planned = Mix(editor.outing)

// How long the mix that's being saved is, and how much of it has been made.
pub var seconds = 0
pub var seconds_done = 0

pub action save() {
  skip if running

  // She may go on editing, so all that follows goes by this copy.
  pressed = copy @planned
  if pressed.refusal() is not none { return }
  (@seconds, @seconds_done) = (pressed.seconds, 0)

  var files = Map<FileKey, File>(), fileless = List<Text>()
  for item in pressed.songs() {
    if item.file is some(key) and await shelf.fetch(key) is some(file) {
      files[key] = file
    } else {
      fileless.push(item.title)
    }
  }

  if not fileless.is_empty() and not await agrees_to_silence(fileless) { return }
  made = await make(pressed, files) catch mishap { return explain(mishap) }
  Files.download(made)
  toasts.show("Your mix is ready. Look for it among your downloads.", kind: :success)
}

fn agrees_to_silence(titles: [Text]) -> Bool {
  await dialog.confirm(
    "{titles.size.with_noun("song has", "songs have")} no file",
    detail: "The mix will have silence in place of {titles.map(title => "“{title}”").join(", ")}. You'll still hear every call.",
    accept: "Save it anyway",
    decline: "Go back",
  )
}

// Only one song is held as samples at a time, and the browser may keep the finished pieces on disk.
fn make(pressed: Mix, files: Map<FileKey, File>) -> File {
  var pieces: List<Blob> = [Blob([Uint8Array(wav.header(pressed.seconds))])]
  var playing: FileKey? = none, sound: AudioBuffer? = none
  for at in 0..pressed.seconds {
    second = pressed.at(at)
    if second.music?.file != playing {
      (playing, sound) = (second.music?.file, none)
      if playing is some(key) and files.get(key) is some(file) {
        sound =
          await decoder.decode_for_two_ears(file) else fail Mishap.unreadable(song_of(pressed, key))
      }
    }

    (left, right) = if sound is some(decoded) and second.music is some(music) {
      decoder.second_of(decoded, music.second)
    } else {
      (List<F32>(), List<F32>())
    }

    samples = await worker.run(() => wav.samples(second, left, right)) else fail Mishap.no_worker
    pieces.push(Blob([Int16Array(samples)]))
    @seconds_done = at + 1
  }

  // A browser that has run out of room says so only when the file is read.
  made = File(pieces, "Run walk mix.wav", type: "audio/wav")
  _ = await Files.read_bytes(Files.slice(made, 0, 1)) else fail Mishap.no_room
  made
}

fn song_of(pressed: Mix, key: FileKey) -> Song {
  pressed.songs().first_where(item => item.file == key) else panic("the key came from these songs")
}

fn explain(mishap: Mishap) {
  reason = match mishap {
    :unreadable(item) => {
      if item.file is some(key) { shelf.give_up_on(key) }
      "The file of “{item.title}” can no longer be read. Add it again, or save without it."
    }
    :no_worker => "Part of the page couldn't be loaded. Check your connection, and try again."
    :no_room => "This browser has no room for it."
  }

  toasts.show("The mix wasn't saved. {reason}", kind: :error, duration: 0s)
}
