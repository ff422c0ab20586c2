// The stored data, and the rules that every change to it has to follow.
import error
import server/saved_state { Tx }
import server/store
import ./access
import ./profile { Profile }

pub const max_devices = 2_000

pub type State {
  pub devices: store.Table<Text, Profile> = store.Table(),  // by name
}

pub State is store.Tables

pub const database = saved_state.Database<State>.new()

pub fn State.device(self, name: Str) -> Profile {
  @devices.get(name) else fail error.not_found("there's no such device")
}

pub State is saved_state.Stored {
  fn rules(before: State, after: State, edit tx: Tx) {
    // A new table won't compile until it's listed here.
    State { devices } = after

    by_lab_staff =
      devices.all_changes(before.devices, (_, _, _) => tx.role == access.lab_staff_role)
    tx.guard_rule("only lab staff change devices", by_lab_staff)

    tx.guard_rule(
      "the lab has a limited number of devices",
      devices.size() <= max_devices,
      message: "The lab has as many devices as it may.",
    )
  }
}
