// Takes in the files that she chooses: reads each one, stores it, and gives it to a song.
import browser
import widgets/toasts
import ../rules/song_file { FileRefusal, SongFile }
import ./decoder { Screened }
import ./editor
import ./shelf

pub data Refused { name: Text, refusal: FileRefusal }

// What "Add music files" is reading, and the files that it last refused.
var reading = ""
pub var refused = List<Refused>()

pub live is_adding = add_files.running or read_files.running
pub live progress: Text = if read_files.running { @reading } else { "Checking your files" }

// This is quick, so a file that's refused here doesn't wait for others to be read.
pub action add_files(files: List<File>) {
  queue if running

  var passed = List<Screened>()
  for file in files {
    passed.push(await decoder.screen(file)) catch refusal {
      @refused.push(Refused { name: Files.name(file), refusal })
    }
  }

  if not passed.is_empty() { read_files(passed) }
}

action read_files(files: List<Screened>) {
  queue if running

  // Each is tried on a copy of the plan first, so that no room is spent on one that's refused.
  var trial = copy editor.current
  var stored = List<(Text, SongFile)>()
  for at, screened in files {
    name = Files.name(screened.file)
    @reading = "Reading {at + 1} of {files.size}: {name}"
    {
      measured = await measure(screened)
      if trial.add_file(measured, shelf.lost) is some(refusal) { fail refusal }
      stored.push((name, await store(screened.file, measured)))
    } catch refusal {
      @refused.push(Refused { name, refusal })
    }
  }

  // An edit would drop a drag that's under way.
  await until not editor.is_dragging

  // She may have edited the plan meanwhile, so a file can still be refused here.
  var late = List<Refused>()
  editor.change(plan => {
    for (name, file) in stored {
      if plan.add_file(file, shelf.lost) is some(refusal) { late.push(Refused { name, refusal }) }
    }
  })

  @refused.append(late)
}

pub fn forget_refusals() { @refused.clear() }

// Gives a file to one song, in place of any that it has.
pub action choose_file(id: Int, file: File) {
  restart if running for id

  await race(() => await give(id, file), () => await refuse_once_removed(id)) catch refusal {
    toasts.show("{Files.name(file)} wasn't added. {refusal.reason}", kind: :warning, duration: 15s)
  }
}

fn give(id: Int, file: File) {
  stored = await store(file, await measure(await decoder.screen(file)))
  await until not editor.is_dragging
  var refusal: FileRefusal? = none
  editor.change(plan => refusal = plan.choose_file(id, stored))
  if refusal is some(why) { fail why }
}

// A removed song's id may be given to a new one, which mustn't get its file.
fn refuse_once_removed(id: Int) {
  await until editor.current.song(id) is none
  fail FileRefusal.song_has_gone
}

// It has no key until it's stored.
fn measure(screened: Screened) -> SongFile {
  length = song_file.length_of(await screened.count_frames() else fail FileRefusal.unreadable)
  SongFile { key: "", title: song_file.title_of(Files.name(screened.file)), length }
}

fn store(file: File, measured: SongFile) -> SongFile {
  SongFile { ..measured, key: await shelf.store(file) else fail FileRefusal.not_stored }
}
