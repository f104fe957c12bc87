// The stored data, and the rules that every change has to follow, whichever route makes it.
import server/saved_state { Tx }
import server/store
import ./access { agent_role }
import ./sale { Sale }

pub type State { pub sales: store.Table<Text, Sale> = store.Table() }
pub State is store.Tables

pub const database = saved_state.Database<State>.new()

pub State is saved_state.Stored {
  keeps_members = true

  fn rules(before: State, after: State, edit tx: Tx) {
    // A new table won't compile until it's listed here.
    State { sales } = after

    by_agent = tx.role >= agent_role or sales.all_changes(before.sales, (_, _, _) => false)
    tx.guard_rule("only an agent enters a contract", by_agent)
  }
}
