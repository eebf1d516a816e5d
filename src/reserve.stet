// Keeps room in a full store for opt-outs, disputes and revocations.
//
// The store refuses additions once 75% of memory is used, but lets those that call
// `allow_when_full` into a small reserve. It lets staff in too, so a route by which they add rows
// has to stop before they've used it up.
import error
import serving

// A change can't measure memory, so call this before it. It's true before sign-ins are refused, at
// 77%.
pub fn is_reached() -> Bool { serving.lasts_past(76, 0) }

// Answers may go a little further, so that staff can finish the searches that are open. This is
// true 256 KB before sign-ins are refused.
pub fn is_closed_to_answers() -> Bool { serving.lasts_past(77, 64) }

// It has the status and the code of the store's own refusal.
pub fn no_room() -> error.Error {
  refusal = error.new(507, "the store is down to its reserve", code: "memory")
  error.with_client_message(refusal, "there's no room to save it")
}
