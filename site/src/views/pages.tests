// What the page tests share.
import json
import test_tabs { BrowserTab, css, open_blank_tab, wait }
import ../rules/helpers { six_minute_run }
import ../rules/plan { Plan }
import ../rules/song { Part }
import ../rules/workout { Round, Workout }

pub fn open_with(saved: Plan) -> BrowserTab {
  tab = open_blank_tab()
  tab.store(:local, "plan", json.encode(saved))
  tab.visit("/")
  tab
}

// She walks until 2:00, runs until 8:00 and walks until 14:00. The songs last 3:20, 6:40 and 6:40.
// Only the second is lively, and it's kept from 1:00 to 2:30.
pub fn three_songs() -> Plan {
  var made = six_minute_run([(200, :calm), (400, :lively), (400, :calm)])
  made.change_song(2, song => song.keep(Part { from: 60, to: 150 }))
  made
}

pub fn clip_titles(tab: BrowserTab) -> List<Text> { tab.texts(css(".clip b")) }

pub fn clip_times(tab: BrowserTab) -> List<Text> { tab.texts(css(".clip small")) }

pub fn spares(tab: BrowserTab) -> List<Text> { tab.texts(css(".song.spare .title")) }

pub fn ask_for(tab: BrowserTab, suggestion: Str) {
  tab.click(suggestion)
  wait(100ms)
}

pub fn enter(tab: BrowserTab, field: Str, text: Str) {
  tab.type(field, text)
  tab.press("enter")
}

pub fn open_second_song() -> BrowserTab {
  tab = open_with(three_songs())
  tab.click(css(".song .title", text: "Song 2"))
  tab
}

// The same three songs, with the second playing from 0:40 to 5:00.
pub fn second_song_trimmed() -> Plan {
  var made = three_songs()
  made.change_song(2, song => song.fade_in_at(40))
  made.change_song(2, song => song.fade_out_at(300))
  made
}

// The music makes the warm-up 8 seconds longer and the run 10 shorter. The second song plays from
// 0:50 to 6:40.
pub fn nudging_songs() -> Plan {
  var made = six_minute_run([(128, :calm), (400, :lively), (400, :calm)])
  made.change_song(2, song => song.fade_in_at(50))
  made
}

// The second song fills the last 20 seconds of the last run. If it's any longer, the run ends with
// the first song instead, at 7:40, and the second is a spare.
pub fn nearly_spare() -> Plan {
  var made = six_minute_run([(460, :calm), (200, :lively), (200, :calm)], leeway: 30)
  made.workout = Workout { warm_up: 120, rounds: [Round { run: 360, walk: 0 }], cool_down: 0 }
  made.change_song(2, song => song.fade_out_at(20))
  made
}
