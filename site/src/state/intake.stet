// Takes in the files that she chooses: reads each one, stores it, and gives it to a song.
import browser
import widgets/toasts
import ../rules/song { longest_song }
import ../rules/song_file { Refusal, SongFile }
import ./decoder
import ./editor
import ./shelf

pub data Refused { name: Text, refusal: Refusal }

// What "Add music files" is reading, and the files that it last refused.
pub var reading = ""
pub var refused = List<Refused>()

pub action add_files(files: List<File>) {
  queue if running

  // Each is tried on a copy of the plan first, so that no room is spent on one that's refused.
  var trial = copy editor.current
  var stored = List<(Text, SongFile)>()
  for at, file in files {
    name = Files.name(file)
    @reading = "Reading {at + 1} of {files.size}: {name}"
    {
      measured = await measure(file)
      if trial.add_file(measured, shelf.lost) is some(refusal) { fail refusal }
      stored.push((name, await store(file, measured)))
    } catch refusal {
      @refused.push(Refused { name, refusal })
    }
  }

  // An edit would drop a drag that's under way.
  await until not editor.is_dragging

  // She may have edited the plan meanwhile, so a file can still be refused here.
  var late = List<Refused>()
  editor.change(plan => {
    for (name, file) in stored {
      if plan.add_file(file, shelf.lost) is some(refusal) { late.push(Refused { name, refusal }) }
    }
  })

  @refused.append(late)
}

pub fn forget_refusals() { @refused.clear() }

// Gives a file to one song, in place of any that it has.
pub action choose_file(id: Int, file: File) {
  restart if running for id

  await race(() => await give(id, file), () => await refuse_once_removed(id)) catch refusal {
    toasts.show("{Files.name(file)} wasn't added. {refusal.reason}", kind: :warning, duration: 15s)
  }
}

fn give(id: Int, file: File) {
  stored = await store(file, await measure(file))
  await until not editor.is_dragging
  var refusal: Refusal? = none
  editor.change(plan => refusal = plan.choose_file(id, stored))
  if refusal is some(why) { fail why }
}

// A removed song's id may be given to a new one, which mustn't get its file.
fn refuse_once_removed(id: Int) {
  await until editor.current.song(id) is none
  fail Refusal.song_has_gone
}

// It has no key until it's stored.
fn measure(file: File) -> SongFile {
  sound = await decoder.decode(file) else fail await why_unread(file)
  length = song_file.length_of(sound.length)
  SongFile { key: "", title: song_file.title_of(Files.name(file)), length }
}

// A file that lasts for hours has more samples than the browser will hold.
fn why_unread(file: File) -> Refusal {
  seconds = await decoder.stated_seconds(file) else return :unreadable
  if seconds > F64(longest_song) { :too_long } else { :unreadable }
}

fn store(file: File, measured: SongFile) -> SongFile {
  SongFile { ..measured, key: await shelf.store(file) else fail Refusal.not_stored }
}
