// The stored data, and the rules that every change to it has to follow.
import server/saved_state { Tx }
import server/store
import ./bibs { Bib }
import ./roles { Role }

pub type State {
  pub finishes: store.Table<Bib, Moment> = store.Table(),  // the official times
}

pub State is store.Tables

pub const database = saved_state.Database<State>.new()

// Deletes what a removed member leaves behind. The library calls it as that member.
pub fn State.remove_member(edit self, edit _tx: Tx, _member_id: Str) {
  State { finishes: _ } = self  // A new table won't compile until it's listed here.
}

pub State is saved_state.Stored {
  keeps_members = true

  fn rules(before: State, after: State, edit tx: Tx) {
    // A new table won't compile until it's listed here. Give it a rule, or write `name: _`.
    State { finishes } = after
    is_staff = tx.role >= Role.staff.level

    staff_set_results = finishes.all_changes(before.finishes, (_, _, _) => is_staff)
    tx.guard_rule("only staff change the results", staff_set_results)
  }
}
