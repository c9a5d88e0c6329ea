// Her music files, which are kept in the browser apart from the plan. A song has only a file's key.
import browser
import page
import storage
import ../rules/song { FileKey, Song }
import ./editor

const prefix = "song/"

var missing = List<FileKey>()
var unreadable = List<FileKey>()

// The files that a song names, but that the browser no longer has, or can no longer read.
pub live lost: List<FileKey> = @missing + @unreadable

live in_use: List<FileKey> = editor.current.songs.filter_map(song => song.file).sorted()
live _other_tabs = storage.watch(prefix, on.outside_change: find_lost())

// Someone who has no files at all isn't told that each song lacks one.
pub fn is_noted_as_fileless(item: Song) -> Bool {
  not @in_use.is_empty() and not item.has_file(@lost)
}

// Returns none if the browser couldn't store it.
pub fn store(file: File) -> FileKey? {
  key = page.uuid()
  hold(key)
  if await Storage.set_file("{prefix}{key}", file) { key } else { none }
}

pub fn fetch(key: FileKey) -> File? {
  if @unreadable.has(key) { return none }
  if await Storage.get_file("{prefix}{key}") is :found(file) { return file }

  // A browser gives no warning when it clears a site's files.
  find_lost()
  none
}

// Brings `lost` up to date, since the browser may have cleared a file without warning.
pub fn check_again() {
  if @in_use.is_empty() { return }
  find_lost()
  await until not find_lost.running
}

// It counts as lost until the page is reloaded, when it gets another chance.
pub fn give_up_on(key: FileKey) { @unreadable.push(key) }

task follow_plan {
  run while not @in_use.is_empty()
  restart on @in_use

  for key in @in_use { hold(key) }
  find_lost()
}

action find_lost() {
  restart if running

  // A file is stored before a song names it, so these were all stored before the listing.
  named = copy @in_use
  stored = await Storage.files(prefix) else return
  @missing = named.filter(key => not stored.any(((name, _)) => name == "{prefix}{key}"))
}

// Until this tab closes, no tab deletes the file, since Undo or a mix may still need it.
action hold(key: FileKey) {
  skip if running for key

  if not window.supports("LockManager") { return }
  _ = await navigator.locks.request("{prefix}{key}", LockOptions(mode: :shared), _ => {
    await until false
  }) catch _ {}
}

task delete_unused {
  stored = await Storage.files(prefix) else return
  for (name, _) in stored {
    key = name.strip_prefix(prefix) else continue
    if not window.supports("LockManager") {
      await delete_if_unused(key)
      continue
    }

    // If the browser refuses the lock, the file waits for another visit.
    _ = await navigator.locks.request(name, LockOptions(if_available: true), lock => {
      if lock is not none { await delete_if_unused(key) }
    }) catch _ {}
  }
}

fn delete_if_unused(key: FileKey) {
  if not editor.may_use(key) { _ = await Storage.set_file("{prefix}{key}", none) }
}
