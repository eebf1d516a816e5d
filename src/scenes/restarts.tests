// Restarts the server on a store that's full, or that's as an older release would have left it.
import runtime
import server/rules
import server/saved_state
import server/scenarios { kill, start, stored_rows }
import ../main
import ../state { Calibration, database, State }

pub type StoreAtStart = unchanged | full | without_dispute_rows | with_one_lag_each

pub fn restart(store: StoreAtStart) {
  kill()
  start(["STORE={store.name}"])
  if store is :without_dispute_rows { expect stored_rows("disputes").is_empty() }
}

// Every scene runs this, which is `main` once the store is as `restart` asked.
pub fn prepare_and_serve() -> u8 {
  store = StoreAtStart.from_name(Env.get("STORE") else "unchanged") else panic("`restart` set it")
  runtime.simulate_memory_shortage(store is :full)
  prepare(store) catch _ { return 1 }
  main.main()
}

fn prepare(store: StoreAtStart) {
  match store {
    :unchanged | :full => {}
    :without_dispute_rows => edit_store(remove_dispute_rows)
    :with_one_lag_each => edit_store(keep_one_lag_each)
  }
}

fn edit_store(change: fn(edit State)) {
  with saved_state.Store = database.open() {
    database.change(rules.no_caller(), (state, _) => change(edit state))
    database.close()
  }
}

// Each dispute is left only on its tags.
fn remove_dispute_rows(edit state: State) {
  for key in state.disputes.all().keys() { state.disputes.remove(key) }
}

// Each runner is left with their earliest lag, and the camera with the wrong offset.
fn keep_one_lag_each(edit state: State) {
  for (key, lags) in state.lags.all().to_list() {
    state.old_lags.put(key, lags[0])
    state.lags.remove(key)
  }

  state.cameras.put("north", Calibration { runners: 5, offset: -1h })
}
