// The stored data, and the rules that every change to it has to follow.
import server/saved_state
import server/store
import ./rejection { Rejection }
import ./values { Name, TimeoutSeconds, WashoutSeconds }

pub data Experiment { washout_seconds: WashoutSeconds, timeout_seconds: TimeoutSeconds }

pub data State { experiments: store.Table<Name, Experiment> = store.Table() }

pub State is store.Tables

pub const database = saved_state.Database<State>.new()

pub State is saved_state.Stored {
  // This runs after every change, and nothing is saved if a rule is broken.
  fn rules(_before: State, _after: State, edit _tx: saved_state.Tx) {}
}

pub fn State.experiment(self, name: Name) -> Experiment {
  @experiments.get(name) else fail Rejection.unknown_experiment
}
