// The steps that Undo and Redo go through. Each is the arrangement of all three planters.
import extra/undo
import ./rules/experiments { Arrangement }

const most_steps = 100

// `settled` is how the latest step left the planters. They differ from it only during a stroke.
pub type Steps {
  pub readonly settled: List<Arrangement>,
  others: undo.History<List<Arrangement>> = undo.History.new(max_steps: most_steps),
}
  claim @others.max_steps >= 50

pub fn Steps.new(take arrangements: List<Arrangement>) -> Steps { Steps { settled: arrangements } }

// A change is complete, and has left the planters like this.
pub fn Steps.settle(edit self, now: List<Arrangement>) {
  claim @settled == now

  // Whatever changed nothing isn't a step, and a new change clears Redo.
  claim if now == old @settled { identical(self, old self) } else { not @others.can_redo() }

  if now != @settled { @others.record(replace(edit @settled, now)) }
}

// These two count a stroke that's under way as the step that it will be.
pub fn Steps.can_undo(self, now: List<Arrangement>) -> Bool {
  now != @settled or @others.can_undo()
}

pub fn Steps.can_redo(self, now: List<Arrangement>) -> Bool {
  now == @settled and @others.can_redo()
}

pub fn Steps.undo(edit self) { @others.undo(edit @settled) }

pub fn Steps.redo(edit self) { @others.redo(edit @settled) }

// Undo gives back exactly what was there before a change, and Redo then gives back the change.
pub proof fn a_change_is_undone_and_redone(earlier: Steps, now: List<Arrangement>) {
  require now != earlier.settled
  claim undone(changed(earlier, now)).settled == earlier.settled
  claim redone(undone(changed(earlier, now))).settled == now
}

fn changed(take steps: Steps, now: List<Arrangement>) -> Steps {
  steps.settle(now)
  steps
}

fn undone(take steps: Steps) -> Steps {
  steps.undo()
  steps
}

fn redone(take steps: Steps) -> Steps {
  steps.redo()
  steps
}
