// Says what a full store refuses, so that it keeps room for sign-ins and objections.
//
// The library refuses a runner's sign-in or opt-out once 77% of memory is used, but lets staff go
// on. And the same rows take up to 3% more after a restart. So every other change that adds
// anything has to stop at 73%, or sooner.
import bytes
import error
import serving
import server/http { SignedIn, Staff }
import server/rules
import ./bibs { clear_bib, Reading }
import ./crops { Rect }
import ./state { Tag }

// Each route names the kind of change that it makes. If that would add to the store, it's refused
// once `refused_from` percent of memory is used.
//
// The reply that's kept for an idempotency key takes room too. So a kind that a full store may
// accept `drops_key`, unless it's an objection. A kind that it always refuses has no reply to keep,
// and needs its key to answer the repeat of a change that was saved earlier.
pub table Change   | refused_from: Int? | drops_key: Bool {
  // A new account, link, photo or tag.
  addition         | 68                 | false
  // A result, a code, a claim or a search, which needs no room if it repeats or replaces one.
  addition_or_edit | 68                 | true
  // Decisions and answers go a little further, so that staff can finish some of what's waiting.
  decision         | 69                 | false
  // This leaves room to correct tags even after a restart. See `check_correction`.
  correction       | 73                 | true
  // Staff's and the crew's removals, and a member's role, which add nothing.
  upkeep           | none               | true
  // What the reserve is for: opting out or back in, a dispute, and removing a link or a search.
  objection        | none               | false
}

// The percent of memory from which `drops_key` applies.
const keys_dropped_from = 69

// How the store stood for one kind of change, as a request began.
pub type Room { pub readonly is_left: Bool, ignores_key: Bool }

// A change can't measure memory, so call this before it.
pub fn room_for(change: Change) -> Room {
  Room {
    is_left: not (change.refused_from is some(percent) and serving.lasts_past(percent, 0)),
    ignores_key: change.drops_key and serving.lasts_past(keys_dropped_from, 0),
  }
}

// Every route passes one of these two to `database.write`.
pub fn Room.author(self, by: SignedIn<Text>) -> rules.Actor<Text> { @actor(rules.caller(by)) }
pub fn Room.staff_author(self, by: Staff<Text>) -> rules.Actor<Text> { @actor(rules.staff(by)) }

fn Room.actor(self, take by: rules.Actor<Text>) -> rules.Actor<Text> {
  if @ignores_key { by.ignore_idempotency_key() } else { by }
}

// Call this after the request's other checks, so that a mistake gets its own answer even from a
// full store. If those come with the edit, call it after that, since failing discards the edit.
pub fn Room.check(self) {
  if @is_left { return }

  // It has the status and the code of the library's own refusal.
  refusal = error.new(507, "the store is down to its reserve", code: "memory")
  fail error.with_client_message(refusal, "there's no room to save it")
}

// A correction needs room only if it makes the tag bigger, or is to another clear bib, which is
// also kept in an index and as a lag.
pub fn Room.check_correction(self, tag: Tag, reading: Reading, box: Rect) {
  if @is_left { return }
  is_new_bib = reading != tag.reading and clear_bib(reading) is not none
  if is_new_bib or stored_size(reading, box) > stored_size(tag.reading, tag.box) { @check() }
}

fn stored_size(reading: Reading, box: Rect) -> Int {
  reading.size
    + [box.left, box.top, box.right, box.bottom].sum(edge => bytes.encode(Int(edge)).size)
}
