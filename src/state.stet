// The stored data, and the rules that every change to it has to follow.
import server/saved_state { Tx }
import server/store
import ./people { supervisor_role }
import ./records { Tank }

pub type State { pub tanks: store.Table<Text, Tank> = store.Table() }  // by name
pub State is store.Tables

pub const database = saved_state.Database<State>.new()

pub State is saved_state.Stored {
  // This runs after every change, whichever route made it. If a rule is broken, nothing is saved.
  fn rules(before: State, after: State, edit tx: Tx) {
    // A new table won't compile until it's listed here.
    State { tanks } = after

    by_supervisor = tanks.all_changes(before.tanks, (_, _, _) => tx.role >= supervisor_role)
    kept_by_supervisor = tx.keeps_rule("only a supervisor sets up a tank", by_supervisor)
    proved require kept_by_supervisor
  }
}
