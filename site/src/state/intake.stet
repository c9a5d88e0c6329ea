// Takes in the files that she chooses: reads each one, stores it, and gives it to a song.
import browser
import ../rules/song_file { Refusal, SongFile }
import ./decoder
import ./editor
import ./shelf

pub data Refused { name: Text, refusal: Refusal }

// What "Add music files" is reading, and the files that it last refused.
pub var reading = ""
pub var refused = List<Refused>()

pub action add_files(files: List<File>) {
  queue if running

  // Each is tried on a copy of the plan first, so that no room is spent on one that's refused.
  var trial = copy editor.current
  var stored = List<(Text, SongFile)>()
  for at, file in files {
    name = Files.name(file)
    @reading = "Reading {at + 1} of {files.size}: {name}"
    {
      measured = await measure(file)
      if trial.add_file(measured, []) is some(refusal) { fail refusal }
      stored.push((name, await store(file, measured)))
    } catch refusal {
      @refused.push(Refused { name, refusal })
    }
  }

  // She may have edited the plan meanwhile, so a file can still be refused here.
  var late = List<Refused>()
  editor.change(plan => {
    for (name, file) in stored {
      if plan.add_file(file, []) is some(refusal) { late.push(Refused { name, refusal }) }
    }
  })

  @refused.append(late)
}

pub fn forget_refusals() { @refused.clear() }

// It has no key until it's stored.
fn measure(file: File) -> SongFile {
  sound = await decoder.decode(file) else fail Refusal.unreadable
  length = song_file.length_of(sound.length)
  SongFile { key: "", title: song_file.title_of(Files.name(file)), length }
}

fn store(file: File, measured: SongFile) -> SongFile {
  SongFile { ..measured, key: await shelf.store(file) else fail Refusal.not_stored }
}
