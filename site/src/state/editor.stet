// The plan that's being edited. Every change goes through `change`, which saves it.
import storage
import ../rules/outing { Outing }
import ../rules/plan { Plan }
import ../rules/samples

live saved = storage.slot("plan", samples.first_plan())

pub live current: Plan = @saved.value
pub live trip = Outing(@current)

pub fn change(make_change: fn(edit Plan)) {
  var changed = copy @saved.value
  make_change(edit changed)
  @saved.set(changed)
}
