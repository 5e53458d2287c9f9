// The stored data, and the rules that every change to it has to follow.
import server/saved_state { Tx }
import server/store
import ./schedule { Schedule }

// A citizen's role is 0. A higher role includes the lower ones.
pub const clerk_role = 1
pub const admin_role = 2

// Other writers wait for a change, so one that would open or close more than this is refused.
pub const max_slots_per_change = 10_000

pub type Name = Text where not it.is_blank() and it.size <= 200, "must have 1 to 200 bytes"

pub data Office { name: Name }

pub data Counter { office: Text, name: Name }
pub data CounterIndexes { office: store.Index<Text> }

pub CounterIndexes is store.Indexes<Text, Counter> {
  fn add_keys(edit self, _id: Text, counter: Counter) { @office.add(counter.office) }
}

pub type State {
  pub offices: store.Table<Text, Office> = store.Table(),
  pub counters: store.Table<Text, Counter, store.InMemory, CounterIndexes> = store.Table(),
  pub schedule: Schedule = Schedule(),
}

pub State is store.Tables

pub const database = saved_state.Database<State>.new()

pub State is saved_state.Stored {
  keeps_members = true

  fn rules(before: State, after: State, edit tx: Tx) {
    // A new table won't compile until it's listed here.
    State { offices, counters, schedule } = after

    is_clerk = tx.role >= clerk_role
    only_clerks = offices.all_changes(before.offices, (_, _, _) => is_clerk)
      and counters.all_changes(before.counters, (_, _, _) => is_clerk)
      and schedule.slots.all_changes(
        before.schedule.slots,
        (_, was, _) => is_clerk or was is not none,
      )
    tx.guard_rule("only clerks manage the offices", only_clerks)
  }
}
