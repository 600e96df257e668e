// The stored data, and the rules that every change to it has to pass.
import json { Json }
import server/saved_state { Tx }
import server/store

pub type Percent = Int where 0 <= it <= 100
pub type RowCount = Int where it >= 1

// How hard a tenant's database may be worked.
pub data Pace is Json { max_load: Percent = 80, batch_rows: RowCount = 10_000 }

pub data Tenant { pace: Pace }

pub type State { pub tenants: store.Table<Text, Tenant> = store.Table() }
pub State is store.Tables

pub const database = saved_state.Database<State>.new()

pub State is saved_state.Stored {
  fn rules(_before: State, after: State, edit tx: Tx) {
    State { tenants } = after

    tx.guard_rule(
      "tenants are within their quota",
      tenants.size() <= 10_000,
      message: "There can be at most 10,000 tenants.",
    )
  }
}
