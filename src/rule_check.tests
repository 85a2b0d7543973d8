import server/saved_state
import ./state { State }

// Returns whether the store would save this change.
pub fn rules_allow(before: State, after: State) -> Bool {
  var tx = saved_state.fake_tx("", Moment.epoch())
  saved_state.run_rules(before, after, edit tx)
  tx.broken_rule is none
}
