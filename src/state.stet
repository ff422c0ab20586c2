// The stored data, and the rules that every change to it has to follow.
import error
import server/saved_state { Tx }
import server/store
import ./access
import ./names { Label }
import ./profile { Profile }

pub const max_builds = 100_000
pub const max_devices = 2_000

pub data Build { app: Label, version: Label, created_at: Moment }
pub data BuildIndexes { version: store.Index<(Text, Text)> }

BuildIndexes is store.Indexes<Text, Build> {
  fn add_keys(edit self, _id: Text, build: Build) {
    @version.add_unique((build.app, build.version))
  }
}

pub type State {
  pub builds: store.Table<Text, Build, store.InMemory, BuildIndexes> = store.Table(),  // by id
  pub devices: store.Table<Text, Profile> = store.Table(),                             // by name
}

pub State is store.Tables

pub const database = saved_state.Database<State>.new()

pub fn State.build(self, id: Str) -> Build {
  @builds.get(id) else fail error.not_found("there's no such build")
}

pub fn State.device(self, name: Str) -> Profile {
  @devices.get(name) else fail error.not_found("there's no such device")
}

pub State is saved_state.Stored {
  fn rules(before: State, after: State, edit tx: Tx) {
    // A new table won't compile until it's listed here.
    State { builds, devices } = after

    is_machine = tx.role == access.build_machine_role
    by_machine = builds.all_changes(before.builds, (_, _, _) => is_machine)
    tx.guard_rule("only build machines change builds", by_machine)

    tx.guard_rule(
      "there's a limited number of builds",
      builds.size() <= max_builds,
      message: "There are too many builds. Delete some old ones.",
    )

    by_lab_staff =
      devices.all_changes(before.devices, (_, _, _) => tx.role == access.lab_staff_role)
    tx.guard_rule("only lab staff change devices", by_lab_staff)

    tx.guard_rule(
      "the lab has a limited number of devices",
      devices.size() <= max_devices,
      message: "The lab has as many devices as it may.",
    )
  }
}
