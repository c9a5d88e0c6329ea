// Her music files, which are kept in the browser apart from the plan. A song has only a file's key.
import page
import storage
import ../rules/song { FileKey, Song }
import ./editor

const prefix = "song/"

// The files that a song names, but that the browser no longer has.
pub var lost = List<FileKey>()

live in_use: List<FileKey> = editor.current.songs.filter_map(song => song.file).sorted()
live _other_tabs = storage.watch(prefix, on.outside_change: find_lost())

// Someone who has no files at all isn't told that each song lacks one.
pub fn is_noted_as_fileless(item: Song) -> Bool {
  not @in_use.is_empty() and not item.has_file(@lost)
}

// Returns none if the browser couldn't store it.
pub fn store(file: File) -> FileKey? {
  key = page.uuid()
  if await Storage.set_file("{prefix}{key}", file) { key } else { none }
}

task follow_plan {
  run while not @in_use.is_empty()
  restart on @in_use

  find_lost()
}

action find_lost() {
  restart if running

  // A file is stored before a song names it, so these were all stored before the listing.
  named = copy @in_use
  stored = await Storage.files(prefix) else return
  @lost = named.filter(key => not stored.any(((name, _)) => name == "{prefix}{key}"))
}
