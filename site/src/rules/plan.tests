import ./first_visit { first_plan }
import ./helpers { give_file, six_minute_run }
import ./song { Part }

test "songs are moved and removed by id, and one that has gone is ignored" {
  var plan = six_minute_run([(100, :calm), (100, :calm), (100, :calm)])
  plan.move_song(1, 9)
  expect plan.songs.map(song => song.id) == [2, 3, 1]
  plan.remove_song(2)
  plan.move_song(2, 0)
  plan.add_song("New", 100, :calm)
  plan.move_song(4, 1)
  expect plan.songs.map(song => song.id) == [3, 4, 1]
}

test "whatever ids were saved, the plan is read whole, and takes a new song" (ids: List<Int>) {
  plan = six_minute_run(List.filled_by(ids.size, at => (100 + at % 100, Energy.calm)))
  var saved = copy plan
  for at, id in ids { saved.songs[at] = plan.songs[at].with_id(id) }
  var loaded = from_saved(json.encode(saved)) else panic("it was refused")
  expect Plan { ..loaded, songs: loaded.songs.map(song => song.with_id(0)) }
    == Plan { ..plan, songs: plan.songs.map(song => song.with_id(0)) }
  loaded.add_song("New", 100, :calm)
  expect Set.of(loaded.songs.map(song => song.id)).size == ids.size + 1
}

test "saved ids are only changed if they have to be, since another tab may have a song open" {
  var plan = first_plan()
  plan.move_song(1, 9)
  expect from_saved(json.encode(plan)) == plan
  spoiled = json.encode(first_plan()).replace(`"id":3,`, `"id":` + "{each(2, Int.max_value())},")
  expect from_saved(spoiled) == first_plan()
}

fn file_of(title: Str, length: SongLength, key: Str = "new") -> SongFile {
  SongFile { key, title, length }
}

test "a file goes to the first song of its title that has none, or whose file is lost" {
  var plan = six_minute_run([])
  for title in ["Été", "Other", "ÉTÉ"] { plan.add_song(title, 45, :lively) }
  for key in ["a", "b", "c"] {
    expect plan.add_file(file_of("été", 42, key: key), []) is none
  }

  expect plan.add_file(file_of("Été", 50, key: "d"), ["b", "c"]) is none
  expect plan.songs.map(song => "{song.title} {song.played.show()} {song.file else "-"}")
    == ["Été 0:00–0:42 a", "Other 0:00–0:45 -", "ÉTÉ 0:00–0:50 d", "été 0:00–0:42 c"]
  expect plan.songs.map(song => song.energy) == [:lively, :lively, :lively, :steady]
}

test "a file may end with a kept part, but not inside it, and doesn't go to another song instead" {
  var plan = six_minute_run([(45, :lively)])
  plan.add_song("Song 1", 45, :calm)
  plan.change_song(1, song => song.keep(Part { from: 30, to: 40 }))
  before = copy plan
  expect plan.add_file(file_of("Song 1", 39), []) == :cuts_kept_part
  expect plan.choose_file(1, file_of("Any", 39)) == :cuts_kept_part
  expect plan.choose_file(3, file_of("Any", 39)) == :song_has_gone
  expect plan == before
  expect plan.choose_file(1, file_of("Any", 40)) is none
  expect plan.songs[0].title == "Song 1" and plan.songs[0].played == Part { from: 0, to: 40 }
}

test "a full playlist takes a file for one of its songs, but no new song" {
  var plan = six_minute_run(List.filled(60, (45, Energy.calm)))
  expect plan.add_file(file_of("Song 61", 45), []) == :no_room
  expect plan.add_file(file_of("Song 60", 45), []) is none
  expect plan.songs.size == 60
}

test "a plan without files is saved as it always was, and one with them comes back whole" {
  saved = `{"workout":{"warm_up":20,"rounds":[],"cool_down":0},"paces":{"run":450,"walk":720},`
    + `"leeway":0,"songs":[{"id":1,"title":"A","energy":"calm","length":20,`
    + `"played":{"from":0,"to":20},"keeps":[]}]}`
  var plan = from_saved(saved) else panic("an old plan still opens")
  expect json.encode(plan) == saved
  expect plan.add_file(file_of("A", 30), []) is none
  expect from_saved(json.encode(plan)) == plan
}

test "putting her files first keeps her order on each side, and takes back her trims" {
  var plan = six_minute_run(List.filled(4, (60, Energy.calm)))
  for (id, key) in [(1, "lost"), (2, "b"), (4, "d")] {
    give_file(edit plan, id, key)
    plan.change_song(id, song => song.fade_in_at(20))
  }

  songs = plan.in_plain_order(["lost"]).songs
  expect songs.map(song => (song.id, song.played.seconds())) == [(2, 60), (4, 60), (1, 60), (3, 60)]
}
