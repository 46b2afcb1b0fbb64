// The stored data, and the rules that every change to it has to pass.
import server/saved_state { Tx }
import server/store
import ./access
import ./tolerance { Tolerance }

// Only capitals are allowed, so that G07 and g07 can't be two satellites.
pub type SatelliteName = Text
  where 1 <= it.size <= 64 and it.bytes.all(byte => byte is 'A'..='Z' | '0'..='9' | '-')

pub data Satellite { tolerance: Tolerance }

pub type State { pub satellites: store.Table<Text, Satellite> = store.Table() }

pub State is store.Tables

pub const database = saved_state.Database<State>.new()

pub State is saved_state.Stored {
  fn rules(before: State, after: State, edit tx: Tx) {
    State { satellites } = after

    by_officer =
      satellites.all_changes(before.satellites, (_, _, _) => tx.role == access.officer_role)
    tx.guard_rule("only a duty officer changes what subscribers get", by_officer)
  }
}
