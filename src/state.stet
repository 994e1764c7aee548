// The stored data, and the rules that every change to it has to follow.
import server/saved_state { Tx }
import server/store
import ./access
import ./catalog { Model }
import ./plan { Plan }

pub type State {
  pub models: store.Table<Text, Model> = store.Table(),
  pub rooms: store.Table<Text, Plan, store.InMemory, RoomIndexes> = store.Table(),
}

pub State is store.Tables

pub const database = saved_state.Database<State>.new()

pub data RoomIndexes { pub wall_port: store.Index<Text> }

RoomIndexes is store.Indexes<Text, Plan> {
  fn add_keys(edit self, _room: Text, plan: Plan) {
    for wall_port in plan.wall_ports() { @wall_port.add_unique(wall_port) }
  }
}

pub State is saved_state.Stored {
  fn rules(before: State, after: State, edit tx: Tx) {
    // A new table won't compile until it's listed here.
    State { models, rooms } = after
    by_technician = tx.role >= access.technician_role

    same_intent = rooms.all_changes(before.rooms, (_, _, _) => by_technician)
      and models.all_changes(before.models, (_, _, _) => by_technician)
    kept_intent = tx.keeps_rule("only a technician changes a plan or a model", same_intent)
    proved require kept_intent
  }
}
