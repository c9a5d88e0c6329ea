// Which songs count as music. Until she has a file she must be using another player, so they all
// do. From then on she runs to her mix, in which a song without its file is silence.
import ./outing { Outing }
import ./plan { Plan }
import ./song { FileKey, Song }

// `lost` has the files that the browser no longer has.
pub type Audible { pub readonly needs_file: Bool, pub readonly lost: List<FileKey> }

pub fn Audible.new(plan: Plan, lost: [FileKey]) -> Audible {
  claim result.lost == lost
  claim result.needs_file == any song in plan.songs { song.has_file(lost) }

  Audible { needs_file: plan.has_any_file(lost), lost }
}

pub fn Audible.has(self, song: Song) -> Bool { song.has_file(@lost) or not @needs_file }

// How long she goes without a song that counts, before she's home.
pub fn Audible.silence_in(self, outing: Outing) -> Int {
  if @needs_file { outing.mix_silence(@lost) } else { outing.silence() }
}
