// The saved data.
import server/saved_state
import server/store
import ./protocol { Name, Revision }

// A draft's latest revision. Its text is shared, so that a reader doesn't copy it.
pub data Published { revision: Revision, text: Frozen<Text> }

pub type State { drafts: store.Table<Name, Published> = store.Table() }

pub State is store.Tables

pub const database = saved_state.Database<State>.new()

pub State is saved_state.Stored {
  fn rules(_before: State, _after: State, edit _tx: saved_state.Tx) {}
}

pub fn State.latest(self, name: Name) -> Published? { @drafts.get(name) }
