// The edits that Undo and Redo go through. An edit is one whole change of arrangement, such as a
// stroke or a copy, and is kept as the arrangements of all three planters.
import extra/undo
import ./rules/experiments { Arrangement }

const most_edits = 100

// `settled` is how the latest edit left the planters. They differ from it only during a stroke.
pub type Edits {
  pub readonly settled: List<Arrangement>,
  others: undo.History<List<Arrangement>> = undo.History.new(max_steps: most_edits),
}
  claim @others.max_steps >= 50

pub fn Edits.new(take arrangements: List<Arrangement>) -> Edits { Edits { settled: arrangements } }

// A change is complete, and has left the planters like this.
pub fn Edits.settle(edit self, now: List<Arrangement>) {
  claim @settled == now

  // Whatever changed nothing isn't an edit, and a new change clears Redo.
  claim if now == old @settled { identical(self, old self) } else { not @others.can_redo() }

  if now != @settled { @others.record(replace(edit @settled, now)) }
}

// These two count a stroke that's under way as the edit that it will be.
pub fn Edits.can_undo(self, now: List<Arrangement>) -> Bool {
  now != @settled or @others.can_undo()
}

pub fn Edits.can_redo(self, now: List<Arrangement>) -> Bool {
  now == @settled and @others.can_redo()
}

pub fn Edits.undo(edit self) { @others.undo(edit @settled) }

pub fn Edits.redo(edit self) { @others.redo(edit @settled) }

// Undo gives back exactly what was there before a change, and Redo then gives back the change.
pub proof fn a_change_is_undone_and_redone(earlier: Edits, now: List<Arrangement>) {
  require now != earlier.settled
  claim undone(changed(earlier, now)).settled == earlier.settled
  claim redone(undone(changed(earlier, now))).settled == now
}

fn changed(take edits: Edits, now: List<Arrangement>) -> Edits {
  edits.settle(now)
  edits
}

fn undone(take edits: Edits) -> Edits {
  edits.undo()
  edits
}

fn redone(take edits: Edits) -> Edits {
  edits.redo()
  edits
}
