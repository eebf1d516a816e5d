// These tests break each rule in `State.rules` on purpose. The routes never do, so nothing else
// would notice if a rule were weakened or removed.
import ./crops { Pixels }

fn sample_photo(camera: Camera) -> Photo {
  frame = Rect { left: 0, top: 0, right: 200, bottom: 70 }
  Photo { camera, taken_at: Moment.epoch(), frame, file: "a.jpg" }
}

fn sample_tag(right: Pixels = 40) -> Tag {
  Tag { reading: "10?", box: Rect { left: 0, top: 0, right, bottom: 70 } }
}

fn sample_link(token: Str, made_by: Str) -> Link {
  Link { token: hash_secret(token), made_by, expires_at: Moment.epoch() }
}

fn sample_state() -> State {
  var state = State {}
  state.finishes.put("101", Moment.epoch())
  state.owners.put("101", "ann")
  state.codes.put("102", hash_secret("code"))
  state.photos.put("p", sample_photo("north"))
  state.photos.put("tagged", sample_photo("north"))
  state.tags.put(("tagged", "t"), sample_tag())
  state.tags.put(("tagged", "decided"), Tag { ..sample_tag(), ruling: :rejected })
  for id in ["tagged", "gone"] { state.disputes.put((id, "101"), :standing) }

  // An older release left this dispute, so it has no row.
  state.photos.put("old", sample_photo("north"))
  state.tags.put(("old", "t"), Tag {
    ..sample_tag(),
    ruling: :disputed(Dispute { bib: "101", reason: "" }),
  })

  state.opt_outs.put("101", Moment.epoch())
  state.links.put(("101", "l"), sample_link("old", "ann"))
  state.searches.put("101", Search { description: "red cap", status: :open("1") })
  state.owners.put("104", "di")
  state.searches.put("104", Search { description: "red cap", status: :answered("") })
  state
}

// Returns whether the rules let this member make this edit to the sample.
fn is_allowed(user_id: Str, role: Role, make_edit: fn(edit State)) -> Bool {
  before = sample_state()
  var after = copy before, tx = saved_state.fake_tx(user_id, Moment.epoch(), role.level)
  make_edit(edit after)
  saved_state.run_rules(before, after, edit tx)
  tx.broken_rule is none
}

test "only staff change the results" {
  expect is_allowed("sam", :staff, state => state.finishes.remove("101"))
  expect not is_allowed("cy", :crew, state => state.finishes.remove("101"))
  expect not is_allowed("cy", :crew, state => state.finishes.put("102", Moment.epoch()))
}

test "only staff issue a claim code" {
  expect is_allowed("sam", :staff, state => state.codes.put("103", hash_secret("new")))
  expect not is_allowed("cy", :crew, state => state.codes.put("102", hash_secret("new")))
}

fn take_gallery(edit state: State, bib: Bib, member_id: Str) {
  state.owners.put(bib, member_id)
  state.codes.remove(bib)
}

test "a member claims only a free gallery, and uses up its code" {
  expect is_allowed("bo", :runner, state => take_gallery(edit state, "102", "bo"))
  expect not is_allowed("bo", :runner, state => state.owners.put("102", "bo"))
  expect not is_allowed("bo", :runner, state => take_gallery(edit state, "102", "cy"))
  expect not is_allowed("bo", :runner, state => take_gallery(edit state, "103", "bo"))
  expect not is_allowed("sam", :staff, state => take_gallery(edit state, "101", "sam"))
}

test "only its owner or staff end a claim" {
  expect is_allowed("ann", :runner, state => state.end_claim("101"))
  expect is_allowed("sam", :staff, state => state.end_claim("101"))
  expect not is_allowed("cy", :crew, state => state.end_claim("101"))
}

test "the crew add photos, staff remove them, and nobody edits one" {
  expect is_allowed("cy", :crew, state => state.photos.put("q", sample_photo("north")))
  expect not is_allowed("ann", :runner, state => state.photos.put("q", sample_photo("north")))
  expect is_allowed("sam", :staff, state => state.photos.remove("p"))
  expect not is_allowed("cy", :crew, state => state.photos.remove("p"))
  expect not is_allowed("sam", :staff, state => state.photos.put("p", sample_photo("south")))
}

test "a tag is inside its photo" {
  expect is_allowed("cy", :crew, state => state.tags.put(("p", "t"), sample_tag(right: 200)))
  expect not is_allowed("cy", :crew, state => state.tags.put(("p", "t"), sample_tag(right: 201)))
  expect not is_allowed("cy", :crew, state => state.tags.put(("q", "t"), sample_tag()))
  expect not is_allowed("sam", :staff, state => state.photos.remove("tagged"))
}

fn set_ruling(edit state: State, tag_id: Str, ruling: Ruling) {
  expect state.tags.update(("tagged", tag_id), tag => { tag.ruling = ruling })
}

test "the crew edit open tags, runners dispute them, and staff decide" {
  disputed: Ruling = :disputed(Dispute { bib: "101", reason: "" })
  expect is_allowed("ann", :runner, state => set_ruling(edit state, "t", disputed))
  expect not is_allowed("bo", :runner, state => set_ruling(edit state, "t", disputed))
  expect not is_allowed("ann", :runner, state => set_ruling(edit state, "t", :assigned("101")))
  expect not is_allowed("ann", :runner, state => {
    state.tags.put(("tagged", "t"), Tag { ..sample_tag(right: 1), ruling: disputed })
  })

  expect is_allowed("sam", :staff, state => set_ruling(edit state, "t", :assigned("101")))
  expect not is_allowed("cy", :crew, state => set_ruling(edit state, "t", :assigned("101")))
  expect not is_allowed("cy", :crew, state => set_ruling(edit state, "decided", :open))
  expect not is_allowed("cy", :crew, state => state.tags.remove(("tagged", "decided")))
  expect is_allowed("cy", :crew, state => state.tags.remove(("tagged", "t")))
  expect not is_allowed("ann", :runner, state => state.tags.remove(("tagged", "t")))
}

fn end_dispute(edit state: State, ruling: Ruling) {
  set_ruling(edit state, "t", ruling)
  state.disputes.put(("tagged", "101"), :ended)
}

test "its owner disputes a gallery's photo, and only staff end that" {
  expect is_allowed("ann", :runner, state => state.disputes.put(("p", "101"), :standing))
  expect not is_allowed("sam", :staff, state => state.disputes.put(("p", "101"), :standing))
  expect is_allowed("sam", :staff, state => state.disputes.remove(("gone", "101")))
  expect not is_allowed("cy", :crew, state => state.disputes.remove(("gone", "101")))
}

test "a photo stays disputed until its runner is given a tag in it" {
  expect is_allowed("sam", :staff, state => end_dispute(edit state, :assigned("101")))
  for ruling in [Ruling.open, Ruling.assigned("102"), Ruling.rejected] {
    expect not is_allowed("sam", :staff, state => end_dispute(edit state, ruling))
  }

  expect not is_allowed("sam", :staff, state => state.tags.remove(("old", "t")))
  expect is_allowed("sam", :staff, state => {
    state.save_old_disputes("old")
    state.tags.remove(("old", "t"))
  })
}

test "only a gallery's owner withdraws its opt-out" {
  expect is_allowed("ann", :runner, state => state.opt_outs.remove("101"))
  expect not is_allowed("sam", :staff, state => state.opt_outs.remove("101"))
}

fn put_link(edit state: State, id: Str, made_by: Str) {
  state.links.put(("101", id), sample_link(id, made_by))
}

test "its owner makes and revokes a gallery's links, and nobody edits one" {
  expect is_allowed("ann", :runner, state => put_link(edit state, "m", "ann"))
  expect not is_allowed("ann", :runner, state => put_link(edit state, "m", "bo"))
  expect not is_allowed("sam", :staff, state => put_link(edit state, "m", "sam"))
  expect not is_allowed("ann", :runner, state => put_link(edit state, "l", "ann"))
  expect is_allowed("ann", :runner, state => state.links.remove(("101", "l")))
  expect not is_allowed("bo", :runner, state => state.links.remove(("101", "l")))
}

test "a gallery's links end with its claim" {
  expect is_allowed("sam", :staff, state => state.end_claim("101"))
  expect not is_allowed("sam", :staff, state => {
    state.owners.remove("101")
    state.searches.remove("101")
  })
}

test "its owner words and removes a gallery's search" {
  reworded = Search { description: "blue cap", status: :open("1") }
  expect is_allowed("ann", :runner, state => state.searches.put("101", reworded))
  expect not is_allowed("ann", :runner, state => state.searches.put("102", reworded))
  expect not is_allowed("sam", :staff, state => state.searches.put("101", reworded))
  expect is_allowed("ann", :runner, state => state.searches.remove("101"))
  expect not is_allowed("sam", :staff, state => state.searches.remove("101"))
}

test "only staff answer a search, and only while it's open" {
  answered = Search { description: "red cap", status: :answered("Found one") }
  expect is_allowed("sam", :staff, state => state.searches.put("101", answered))
  expect not is_allowed("ann", :runner, state => state.searches.put("101", answered))
  expect not is_allowed("cy", :crew, state => state.searches.put("101", answered))
  expect not is_allowed("sam", :staff, state => state.searches.put("102", answered))
  expect not is_allowed("sam", :staff, state => state.searches.put("104", answered))
  expect not is_allowed("sam", :staff, state => {
    state.searches.put("101", Search { ..answered, description: "blue cap" })
  })
}

test "a gallery's search ends with its claim" {
  expect is_allowed("sam", :staff, state => state.end_claim("101"))
  expect not is_allowed("sam", :staff, state => {
    state.owners.remove("101")
    state.links.remove(("101", "l"))
  })
}
