// The plan that's being edited. Every edit goes through `change` or `discard`, as one undo step.
import storage
import extra/undo { History }
import widgets/toasts
import ../rules/first_visit
import ../rules/outing { Outing }
import ../rules/plan { Plan, from_saved }
import ../rules/song { FileKey, Song }

var history = History<Plan>.new(max_steps: 200)

// During a drag, this is shown in place of the saved plan.
var draft: Plan? = none

live saved = storage.slot(
  "plan",
  first_visit.first_plan(),
  from_text: from_saved,
  on.outside_change: forget_own_changes(),
)

pub live current: Plan = @draft else @saved.value
pub live outing = Outing(@current)
pub live is_unreadable = @saved.is_unreadable
pub live is_dragging = @draft is not none
pub live can_undo = @history.can_undo()
pub live can_redo = @history.can_redo()

// Returns false if the edit was refused, because another tab has changed the plan.
pub fn change(make_change: fn(edit Plan)) -> ignorable Bool {
  if not begin_edit() { return false }
  save(edited(@saved.value, make_change))
  true
}

fn edited(before: Plan, make_change: fn(edit Plan)) -> Plan {
  // No song or kept part is lost. This is proved of each edit that any view makes.
  claim result.has_all_of(before)

  var changed = copy before
  make_change(edit changed)
  changed
}

// Makes an edit that takes away songs or a kept part. app.stet says which views may.
pub fn discard(make_change: fn(edit Plan)) {
  if not begin_edit() { return }
  var changed = copy @saved.value
  make_change(edit changed)
  save(changed)
}

fn save(changed: Plan) {
  if changed == @saved.value { return }
  @history.record(@saved.value)
  @saved.set(changed)
}

pub fn step_back() {
  if not begin_edit() { return }
  var earlier = copy @saved.value
  if @history.undo(edit earlier) { @saved.set(earlier) }
}

pub fn step_forward() {
  if not begin_edit() { return }
  var later = copy @saved.value
  if @history.redo(edit later) { @saved.set(later) }
}

pub fn change_song(id: Int, make_change: fn(edit Song)) -> ignorable Bool {
  change(plan => plan.change_song(id, make_change))
}

// Shows what a gesture would do if it ended now. Follow it with `settle` or `abandon`.
pub fn try_song(id: Int, make_change: fn(edit Song)) {
  var tried = copy @saved.value
  tried.change_song(id, make_change)
  @draft = tried
}

pub fn settle() {
  tried = @draft.take() else return
  change(plan => {
    if not tried.has_all_of(plan) { panic("a drag can't take away a song or a kept part") }
    plan = copy tried
  })
}

pub fn abandon() { @draft = none }

// Ends a gesture, given what its control was holding. A control that held nothing has none to end.
pub fn finish<Held>(held: Held?, is_wanted: Bool) {
  if held is none { return }
  if is_wanted { settle() } else { abandon() }
}

// Whether the plan that was saved last, by any tab, has this file. One that can't be read may.
pub fn may_use(key: FileKey) -> Bool {
  @saved.read_again()
  @saved.is_unreadable or @saved.value.songs.any(song => song.file == key)
}

// A control that's removed during its drag never hears the drag end, so these listen for that too.
task settle_on_release {
  run while @draft is not none

  await Window.wait_for(["pointerup"])
  settle()
}

task abandon_on_interruption {
  run while @draft is not none

  await Window.wait_for(["pointercancel"])
  abandon()
}

// A tab that was asleep hasn't heard what other tabs saved. If so, this catches up and returns
// false, since her edit was meant for songs and rounds that may have changed or gone.
fn begin_edit() -> Bool {
  abandon()
  shown = copy @saved.value
  @saved.read_again()
  if @saved.value == shown { return true }
  toasts.show("Another tab changed your plan. Here it is, so please try again.", kind: :warning)
  false
}

// Undo or a draft would erase what another tab has just done.
fn forget_own_changes() {
  abandon()
  @history.clear()
}
