// The stored data. state_rules.stet has the rules that every change to it has to follow.
part state_disputes, state_older_data, state_rules

import server/saved_state { Tx }
import server/store
import ./bibs { Bib, clear_bib, Reading }
import ./calibration { is_calibrated, reports_every_change }
import ./clocks { Lags }
import ./crops { Rect }
import ./roles { Role }
import ./secrets { hash_secret, SecretHash }

pub data FinishIndexes { time: store.Index<Moment> }

pub FinishIndexes is store.Indexes<Bib, Moment> {
  fn add_keys(edit self, _bib: Bib, finished_at: Moment) { @time.add(finished_at) }
}

// The crew's name for one camera, and so for one clock.
pub type Camera = Text where 1 <= it.size <= 64, "must be 1 to 64 bytes"

// `taken_at` is by the camera's own clock, and `file` is a name in the folder of pictures.
pub data Photo { camera: Camera, taken_at: Moment, frame: Rect, file: Text }
  where frame.left == 0 and frame.top == 0

pub data PhotoIndexes { shot: store.Index<(Camera, Moment)> }

pub PhotoIndexes is store.Indexes<Text, Photo> {
  fn add_keys(edit self, _id: Text, photo: Photo) { @shot.add((photo.camera, photo.taken_at)) }
}

pub type Reason = Text where it.size <= 1_000, "must be at most 1,000 bytes"

// A runner's word that a tag isn't them.
pub data Dispute { bib: Bib, reason: Reason }

// What people have said about a tag. Only an open one is matched by its bib and time.
pub type Ruling = open | disputed(Dispute) | assigned(Bib) | rejected

// What has become of a runner's dispute of a photo.
pub type DisputeStatus = standing | ended

// One person in a photo. The box covers all of them, and not just their bib.
pub data Tag { reading: Reading, box: Rect, ruling: Ruling = :open }

// Whether all of this bib was read, and nobody has said that it's someone else.
pub spec fn Tag.is_evidence_of(self, bib: Bib) -> Bool {
  @reading == bib and (@ruling is :open or (@ruling is :assigned(chosen) and chosen == bib))
}

// The runner whose finish time this tag lets us compare with the camera's clock.
pub fn Tag.evidence_of(self) -> Bib? {
  claim every bib: Bib { (result == some(bib)) == @is_evidence_of(bib) }

  bib = try clear_bib(@reading)
  if @ruling is :open or @ruling == :assigned(bib) { bib } else { none }
}

pub data TagIndexes {
  evidence: store.Index<Bib>,
  assigned: store.Index<Bib>,
  disputed: store.Index<Text>,
}

pub TagIndexes is store.Indexes<(Text, Text), Tag> {
  fn add_keys(edit self, key: (Text, Text), tag: Tag) {
    if tag.evidence_of() is some(bib) { @evidence.add(bib) }
    if tag.ruling is :assigned(bib) { @assigned.add(bib) }
    if tag.ruling is :disputed(_) { @disputed.add(key.0) }
  }
}

// How many runners a camera has seen clearly, and how far ahead they show its clock to be.
pub data Calibration { runners: Int, offset: Duration? }

pub data LagIndexes { bib: store.Index<Bib> }

pub LagIndexes is store.Indexes<(Camera, Bib), Lags> {
  fn add_keys(edit self, key: (Camera, Bib), _lags: Lags) { @bib.add(key.1) }
}

pub data OwnerIndexes { member: store.Index<Text> }

pub OwnerIndexes is store.Indexes<Bib, Text> {
  fn add_keys(edit self, _bib: Bib, member_id: Text) { @member.add(member_id) }
}

pub data Link { token: SecretHash, made_by: Text, expires_at: Moment }

pub fn Link.has_expired(self, now: Moment) -> Bool { now >= @expires_at }

pub data LinkIndexes { token: store.Index<SecretHash> }

pub LinkIndexes is store.Indexes<(Bib, Text), Link> {
  fn add_keys(edit self, _key: (Bib, Text), link: Link) { @token.add_unique(link.token) }
}

pub type Description = Text where 1 <= it.size <= 1_000, "must be 1 to 1,000 bytes"
pub type Note = Text where it.size <= 1_000, "must be at most 1,000 bytes"

// A search's id is made when it opens, so the oldest sorts first.
pub type SearchStatus = open(id: Text) | answered(Note)

// A runner's request that staff find their missing photos.
pub data Search { description: Description, status: SearchStatus }

// The open searches, by their place in the staff's queue. A page's cursor is made from this index's
// name, so renaming it would change `next`.
pub data SearchIndexes { place: store.Index<Text> }

pub SearchIndexes is store.Indexes<Bib, Search> {
  fn add_keys(edit self, _bib: Bib, search: Search) {
    if search.status is :open(id) { @place.add(id) }
  }
}

pub type State {
  // The official times.
  pub finishes: store.Table<Bib, Moment, store.InMemory, FinishIndexes> = store.Table(),

  pub codes: store.Table<Bib, SecretHash> = store.Table(),  // claim codes that haven't been used

  // The member who has claimed each gallery. Other modules add one only by `claim_with_code`.
  pub readonly owners: store.Table<Bib, Text, store.InMemory, OwnerIndexes> = store.Table(),

  // When each runner opted out of sharing. It outlasts their claim and their account.
  pub opt_outs: store.Table<Bib, Moment> = store.Table(),

  // By gallery and link id.
  pub links: store.Table<(Bib, Text), Link, store.InMemory, LinkIndexes> = store.Table(),

  pub photos: store.Table<Text, Photo, store.InMemory, PhotoIndexes> = store.Table(),

  // By photo and tag id.
  pub tags: store.Table<(Text, Text), Tag, store.InMemory, TagIndexes> = store.Table(),

  // The photos that runners have said they aren't in, by photo and bib. A row outlasts the tags
  // that were disputed.
  pub disputes: store.Table<(Text, Bib), DisputeStatus> = store.Table(),

  pub searches: store.Table<Bib, Search, store.InMemory, SearchIndexes> = store.Table(),

  // calibration.stet works these two out from the tags and the results.
  pub lags: store.Table<(Camera, Bib), Lags, store.InMemory, LagIndexes> = store.Table(),
  pub cameras: store.Table<Camera, Calibration> = store.Table(),

  // This is empty once the server has started. See state_older_data.stet.
  pub old_lags: store.Table<(Camera, Bib), Duration, store.InMemory, OldLagIndexes> = store.Table(),
}

// These two keep the names that they were first stored under.
pub State is store.Tables {
  lags as "sightings"
  old_lags as "lags"
}

pub const database = saved_state.Database<State>.new()

// Whether the store gave out this state during the call that a claim is about. So it has every
// change that was acknowledged before the request began.
pub spec fn is_current(state: State) -> Bool {
  any saved_state.Store<State>.state() returned saved { identical(saved.value, state) }
}

spec fn State.tags_have_photos(self) -> Bool {
  every key: (Text, Text) { @tags.row(key) is none or @photos.row(key.0) is not none }
}

pub proof fn new_state_is_valid() {
  claim State {}.tags_have_photos() and is_calibrated(State {})
}

// Whether these tags are in the order that they were added, which is that of their ids.
pub spec fn is_in_order(tags: [(Text, Tag)]) -> Bool {
  every i in 0..tags.size, j in 0..tags.size {
    if i < j { tags[i].0 < tags[j].0 }
  }
}

// A photo's tags, with their ids.
pub fn State.tags_in(self, id: Str) -> List<(Text, Tag)> {
  claim every tag_id: Text, tag: Tag {
    result.has((tag_id, tag)) == (@tags.row((id, tag_id)) == some(tag))
  }

  claim is_in_order(result)

  @tags.all().under(id).to_list().map(((key, tag)) => (key.1, tag))
}

// Whether nothing has changed but this gallery's search, so that nobody has gained or lost a photo.
pub spec fn changes_only_search(before: State, after: State, bib: Bib) -> Bool {
  identical(after, State { ..before, searches: after.searches })
    and after.searches.differs_only_at(before.searches, bib)
}

pub fn State.bibs_of(self, member_id: Str) -> List<Bib> {
  @owners.all_with_key(it => it.member, member_id).keys()
}

// Whether this gallery is free, and this is its unused code.
pub spec fn State.is_code_for(self, bib: Bib, code: Str) -> Bool {
  @owners.row(bib) is none and @codes.row(bib) == some(hash_secret(code))
}

// Returns false, and changes nothing, if the code is wrong or the gallery is taken.
pub fn State.claim_with_code(edit self, member_id: Str, bib: Bib, code: Str) -> Bool {
  claim result == (old self).is_code_for(bib, code)
  claim if result {
    @owners.row(bib) == member_id and @codes.row(bib) is none
  } else {
    identical(self, old self)
  }

  claim @owners.differs_only_at(old @owners, bib)

  if @owners.has(bib) or @codes.get(bib) != some(hash_secret(code)) { return false }
  @codes.remove(bib)
  @owners.insert(bib, member_id)
  true
}

pub fn State.end_claim(edit self, bib: Bib) {
  @owners.remove(bib)
  _ = @links.remove_range(:under(bib))
  @searches.remove(bib)
}

// Deletes what a removed member leaves behind. The library calls it as that member.
pub fn State.remove_member(edit self, edit tx: Tx, _member_id: Str) {
  // A new table won't compile until it's listed here.
  State {
    finishes: _,
    codes: _,
    owners: _,
    opt_outs: _,
    links: _,
    photos: _,
    tags: _,
    disputes: _,
    searches: _,
    lags: _,
    cameras: _,
    old_lags: _,
  } = self

  for bib in @bibs_of(tx.user_id) {
    invariant every other: Bib {
      @owners.row(other) is none or @owners.row(other) == (old @owners).row(other)
    }

    invariant every other: Bib {
      @searches.row(other) is none or @owners.row(other) == (old @owners).row(other)
    }

    @end_claim(bib)
  }
}

pub State is saved_state.Stored {
  keeps_members = true

  fn add_to_change(before: State, edit after: State, edit _tx: Tx) {
    calibration.recalibrate(before, edit after)
  }

  fn rules(before: State, after: State, edit tx: Tx) {
    // A new table won't compile until it's listed here. Give it its rules in state_rules.stet.
    State {
      finishes: _,
      codes: _,
      owners: _,
      opt_outs: _,
      links: _,
      photos: _,
      tags: _,
      disputes: _,
      searches: _,
      lags: _,
      cameras: _,
      old_lags: _,
    } = after

    check_results(before, after, edit tx)
    check_claims(before, after, edit tx)
    check_opt_outs(before, after, edit tx)
    check_links(before, after, edit tx)
    check_photos(before, after, edit tx)
    check_tags(before, after, edit tx)
    check_disputes(before, after, edit tx)
    check_searches(before, after, edit tx)

    // These two never run. They hold in a new store, and every change is proved to keep them.
    if not tx.skips_proof {
      proved require if before.tags_have_photos() { after.tags_have_photos() }
      proved require if before.tags_have_photos()
          and is_calibrated(before)
          and reports_every_change(before, after) {
        is_calibrated(after)
      }
    }
  }
}
