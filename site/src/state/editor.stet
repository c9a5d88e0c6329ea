// The plan that's being edited. Every edit goes through `change`, which saves it as one undo step.
import storage
import extra/undo { History }
import ../rules/outing { Outing }
import ../rules/plan { Plan }
import ../rules/samples

var history = History<Plan>.new(max_steps: 200)

// Undo would erase what another tab has done, so its changes end this tab's history.
live saved = storage.slot("plan", samples.first_plan(), on.outside_change: @history.clear())

pub live current: Plan = @saved.value
pub live trip = Outing(@current)
pub live is_unreadable = @saved.is_unreadable
pub live can_undo = @history.can_undo()
pub live can_redo = @history.can_redo()

pub fn change(make_change: fn(edit Plan)) {
  var changed = copy @saved.value
  make_change(edit changed)
  if changed == @saved.value { return }
  @history.record(@saved.value)
  @saved.set(changed)
}

pub fn step_back() {
  var earlier = copy @saved.value
  if @history.undo(edit earlier) { @saved.set(earlier) }
}

pub fn step_forward() {
  var later = copy @saved.value
  if @history.redo(edit later) { @saved.set(later) }
}
