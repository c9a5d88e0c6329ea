import json
import test_tabs { css }
import ../rules/song { Part }
import ../views/pages { enter, open_with, three_songs }

with test_tabs

test "a tab that was asleep doesn't erase a part that another tab kept meanwhile" {
  tab = open_with(three_songs())
  var newer = three_songs()
  newer.songs[0].keep(Part { from: 150, to: 180 })
  tab.store(:local, "plan", json.encode(newer), is_heard: false)
  enter(tab, "Running pace", "7:00")
  tab.reload()
  tab.click(css(".song .title", text: "Song 1"))
  expect tab.texts(css(".kept-part")) == ["2:30–3:00"]
}
