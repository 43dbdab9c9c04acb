// The stored data, and the rules that every change to it follows.
import server/saved_state { Tx }
import server/store
import ./access { Role }
import ./survey { Hotel }

pub type State { pub hotels: store.Table<Text, Hotel> = store.Table() }
pub State is store.Tables

pub const database = saved_state.Database<State>.new()

pub State is saved_state.Stored {
  keeps_members = true

  // This runs after every change, whichever route made it. If a rule is broken, nothing is saved.
  fn rules(before: State, after: State, edit tx: Tx) {
    // A new table won't compile until it's listed here.
    State { hotels } = after

    is_staff = tx.role >= Role.statistician.rank
    staff_keep_register = hotels.all_changes(before.hotels, (_, _, _) => is_staff)
    tx.guard_rule("only the unit's staff change the register", staff_keep_register)

    within_quota = hotels.size() <= 1_000
    tx.guard_rule("at most 1,000 hotels", within_quota, message: "The register is full.")
  }
}
