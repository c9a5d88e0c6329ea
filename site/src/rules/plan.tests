import ./helpers { small_plan }

test "songs are moved and removed by id, and one that has gone is ignored" {
  var plan = small_plan([(100, :calm), (100, :calm), (100, :calm)])
  plan.move_song(1, 9)
  expect plan.songs.map(song => song.id) == [2, 3, 1]
  plan.remove_song(2)
  plan.move_song(2, 0)
  plan.add_song("New", 100, :calm)
  plan.move_song(4, 1)
  expect plan.songs.map(song => song.id) == [3, 4, 1]
}
