// Her music files, which are kept in the browser apart from the plan. A song has only a file's key.
import page
import ../rules/song { FileKey }

const prefix = "song/"

// Returns none if the browser couldn't store it.
pub fn store(file: File) -> FileKey? {
  key = page.uuid()
  if await Storage.set_file("{prefix}{key}", file) { key } else { none }
}
