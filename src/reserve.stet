// Keeps room in a full store for sign-ins, opt-outs, disputes and revocations.
//
// The store refuses a runner's sign-in or opt-out once 77% of memory is used, but lets staff go on.
// And the same rows take up to 3% more after a restart. So every other change that adds anything
// has to stop at 73%, or sooner.
import error
import serving
import server/rules

// A change can't measure memory, so call these before it.
pub fn is_reached() -> Bool { serving.lasts_past(68, 0) }

// Decisions and answers may go a little further, so that staff can finish some of what's waiting.
pub fn is_closed_to_decisions() -> Bool { serving.lasts_past(69, 0) }

// This leaves room for corrections even after a restart.
pub fn is_closed_to_corrections() -> Bool { serving.lasts_past(73, 0) }

// The author of a change that a full store may accept, and that isn't an objection. The reply
// that's kept for an idempotency key would take room too.
pub fn author(take by: rules.Actor<Text>) -> rules.Actor<Text> {
  if is_closed_to_decisions() { by.ignore_idempotency_key() } else { by }
}

// It has the status and the code of the store's own refusal.
pub fn no_room() -> error.Error {
  refusal = error.new(507, "the store is down to its reserve", code: "memory")
  error.with_client_message(refusal, "there's no room to save it")
}
