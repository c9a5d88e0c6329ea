import ./helpers { small_plan }
import ./samples { first_plan }

test "songs are moved and removed by id, and one that has gone is ignored" {
  var plan = small_plan([(100, :calm), (100, :calm), (100, :calm)])
  plan.move_song(1, 9)
  expect plan.songs.map(song => song.id) == [2, 3, 1]
  plan.remove_song(2)
  plan.move_song(2, 0)
  plan.add_song("New", 100, :calm)
  plan.move_song(4, 1)
  expect plan.songs.map(song => song.id) == [3, 4, 1]
}

test "whatever ids were saved, the plan is read whole, and takes a new song" (ids: List<Int>) {
  plan = small_plan(List.filled_by(ids.size, at => (100 + at % 100, Energy.calm)))
  var saved = copy plan
  for at, id in ids { saved.songs[at] = plan.songs[at].with_id(id) }
  var loaded = from_saved(json.encode(saved)) else panic("it was refused")
  expect Plan { ..loaded, songs: loaded.songs.map(song => song.with_id(0)) }
    == Plan { ..plan, songs: plan.songs.map(song => song.with_id(0)) }
  loaded.add_song("New", 100, :calm)
  expect Set.of(loaded.songs.map(song => song.id)).size == ids.size + 1
}

test "saved ids are only changed if they have to be, since another tab may have a song open" {
  var plan = first_plan()
  plan.move_song(1, 9)
  expect from_saved(json.encode(plan)) == plan
  spoiled = json.encode(first_plan()).replace(`"id":3,`, `"id":` + "{each(2, Int.max_value())},")
  expect from_saved(spoiled) == first_plan()
}
