// Plays generated race days against the server, and after each step compares every camera, gallery,
// link and search with a plain model, which works everything out from scratch and calls none of our
// code.
import random
import server/scenarios { anonymous, TestClient }
import ./boxes { box_at }
import ./steps {
  add_tags, answer, ask, at, decide, dispute, marking, organizer, photo_ids, post_results,
  read_list, runner, share, shoot, tag_id, with_server,
}

with scenarios

const bibs: List<Text> = ["11", "12", "21"]
const readings: List<Text> = ["11", "12", "21", "1?", "?1", "2*", "*", "??", "99"]
const cameras: List<Text> = ["north", "south"]
const true_offsets: List<Int> = [90, -3600]

// in seconds, to land on both sides of each window
const times: List<Int> = [0, 1, 10, 11, 21, 61, 71]
const lefts: List<Int> = [0, 25, 64, 98, 170]  // of boxes that are 30 pixels wide

// Which item of a list, counting round it.
type Pick = Int where 0 <= it < 120

fn pick<T: Copy>(items: [T], at: Pick) -> T { items[at % items.size] }

data Person { reading: Pick, left: Pick }

type Step =
  | finish(bib: Pick, time: Pick)
  | finish_together(time: Pick)
  | disqualify(bib: Pick)
  | photograph(camera: Pick, time: Pick, first: Person, second: Person)
  | add_tag(tag: Pick, person: Person)
  | correct(tag: Pick, person: Person)
  | untag(tag: Pick)
  | remove_photo(tag: Pick)
  | decide(tag: Pick, bib: Pick?)
  | dispute(tag: Pick, bib: Pick)
  | opt_out(bib: Pick)
  | opt_in(bib: Pick)
  | ask(bib: Pick)
  | answer(bib: Pick, lead: Pick, other_tag: Pick?)

type Said = nothing | is_not(Text) | is_runner(Text) | is_nobody

data Mark { photo: Text, path: Text, camera: Text, time: Int, reading: Text, left: Int, said: Said }

type Model {
  finishes: Map<Text, Int> = Map(),
  marks: List<Mark> = [],
  opted_out: List<Text> = [],
  disputes: List<(Text, Text)> = [],  // by photo and bib
  searching: List<Text> = [],
}

// Every bib here has two characters.
fn could_be(reading: Str, bib: Str) -> Bool {
  every i in 0..reading.size { reading[i] is '?' | '*' or reading[i] == bib[i] }
}

fn middle(values: [Int]) -> Int { values.sorted()[(values.size - 1) / 2] }

// The lags of each runner whom this camera has seen clearly.
fn Model.lags(self, camera: Str) -> List<List<Int>> {
  var runners = List<List<Int>>()
  for bib, finish in @finishes {
    clear = @marks.filter(mark => {
      mark.camera == camera
        and mark.reading == bib
        and (mark.said is :nothing or mark.said == :is_runner(bib))
    })

    if not clear.is_empty() { runners.push(clear.map(mark => mark.time - finish)) }
  }

  runners
}

fn near(lags: [Int], offset: Int) -> List<Int> { lags.filter(lag => (lag - offset).abs() <= 10) }

fn rough_offset(runners: [List<Int>]) -> Int? {
  usual = middle(runners.map(lags => middle(lags)))
  if 2 * runners.count(lags => near(lags, usual) == lags) > runners.size { return usual }

  all = runners.flat_map(lags => lags)
  fitted = Map.of(all, offset => (offset, runners.count(lags => near(lags, offset).size > 0)))
  best = all.filter(lag => all.all(other => fitted[other] <= fitted[lag]))
  (first, last) = (try best.min(), try best.max())
  if last - first > 20 { return none }
  between = runners.map(lags => lags.filter(lag => first <= lag <= last))
  middle(between.filter(lags => not lags.is_empty()).map(lags => middle(lags)))
}

fn Model.offset(self, camera: Str) -> Int? {
  runners = @lags(camera)
  if runners.is_empty() { return none }
  rough = try rough_offset(runners)
  votes = runners.map(lags => match near(lags, rough) {
    [] => lags.sorted_by(lag => ((lag - rough).abs(), lag))[0]
    else => middle(near(lags, rough))
  })

  agreeing = near(votes, middle(votes)).size
  if agreeing >= 3 and agreeing > votes.size - agreeing { middle(votes) } else { none }
}

fn Model.candidates(self, mark: Mark) -> List<Text> {
  offset = @offset(mark.camera) else return []
  @finishes.keys().filter(bib => {
    could_be(mark.reading, bib) and (mark.time - offset - @finishes[bib]).abs() <= 10
  })
}

fn Model.would_give(self, mark: Mark, bib: Text) -> Bool {
  mark.said == :is_runner(bib) or (mark.said is :nothing and @candidates(mark) == [bib])
}

fn Model.is_given(self, mark: Mark, bib: Text) -> Bool {
  @would_give(mark, bib) and not @disputes.has((mark.photo, bib))
}

fn Model.may_linger(self, mark: Mark, bib: Text) -> Bool {
  offset = @offset(mark.camera) else return false
  mark.reading.bytes.any(byte => byte.is_digit())
    and could_be(mark.reading, bib)
    and (mark.time - offset - @finishes[bib]).abs() <= 60
}

fn Model.is_hidden(self, mark: Mark) -> Bool {
  beside = @marks.filter(other => other.photo == mark.photo and other.left != mark.left)
  is_explained = @candidates(mark).any(bib => {
    not @disputes.has((mark.photo, bib)) and not beside.any(other => @would_give(other, bib))
  })

  @opted_out.any(bib => match mark.said {
    :is_runner(chosen) => chosen == bib
    :nothing if @finishes.has(bib) and is_explained =>
      @candidates(mark).has(bib) or @may_linger(mark, bib)
    else => mark.said == :is_not(bib) or could_be(mark.reading, bib)
  })
}

fn Model.is_box_hidden(self, mark: Mark) -> Bool {
  @marks.any(other => other.photo == mark.photo and other.left == mark.left and @is_hidden(other))
}

// Tries every cut. The boxes are side by side, so only the width can change.
fn Model.widest_crop(self, own: Mark) -> Int? {
  hidden = @marks.filter(mark => mark.photo == own.photo and @is_hidden(mark))
  cuts = List.filled_by(14, i => min(16 * i, 200))
  var widths = List<Int>()
  for left in cuts {
    for right in cuts {
      is_clear = hidden.all(mark => mark.left >= right or mark.left + 30 <= left)
      if left <= own.left and own.left + 30 <= right and is_clear { widths.push(right - left) }
    }
  }

  widths.max()
}

// The left edge of the square. A picture is 200 by 70, so its side is 64, and only that can change.
fn Model.square(self, own: Mark) -> Int? {
  hidden = @marks.filter(mark => mark.photo == own.photo and @is_hidden(mark))
  places = List.filled_by(13, i => 16 * i).filter(left => {
    is_clear = hidden.all(mark => mark.left >= left + 64 or mark.left + 30 <= left)
    left + 64 <= 200 and left <= own.left and own.left + 30 <= left + 64 and is_clear
  })

  places.min_by(left => (((left + 32) - (own.left + 15)).abs(), left))
}

const reasons: List<Text> = ["fits", "misread", "unread"]

// `why` is an index into `reasons`.
data Lead { mark: Mark, why: Int, gap: Int }

fn Model.lead(self, mark: Mark, bib: Text) -> Lead? {
  (offset, finish) = (try @offset(mark.camera), try @finishes.get(bib))
  is_matched = @finishes.keys().any(anyone => @is_given(mark, anyone))
  is_undecided = mark.said is :is_not(_) or (mark.said is :nothing and not is_matched)
  has_photo = @marks.any(other => other.photo == mark.photo and @is_given(other, bib))
  if not is_undecided or has_photo or @disputes.has((mark.photo, bib)) { return none }

  (reading, gap) = (mark.reading, mark.time - offset - finish)
  seen = reading.bytes.count(byte => byte != '?' and byte != '*')
  holds = [
    seen > 0 and could_be(reading, bib) and gap.abs() <= 60,
    seen == 2 and (reading[0] == bib[0]) != (reading[1] == bib[1]) and gap.abs() <= 10,
    seen == 0 and gap.abs() <= 10,
  ]

  Lead { mark, why: try holds.find(true), gap }
}

// The marks are in the order that photos and then tags were added, and the sort is stable.
fn Model.leads(self, bib: Text) -> List<Lead> {
  @marks.filter_map(mark => @lead(mark, bib)).sorted_by(lead => (lead.why, lead.gap.abs()))
}

fn Model.answer(edit self, olga: TestClient, bib: Text, given: [Mark]) {
  status = if not @searching.has(bib) {
    404
  } else if given is [one, other] and one.photo == other.photo {
    400
  } else if given.any(mark => @lead(mark, bib) is none) {
    409
  } else {
    204
  }

  expect answer(olga, bib, given.map(mark => copy mark.path)).status() == status
  if status != 204 { return }
  @searching.retain(other => other != bib)
  for edit mark in @marks {
    if given.has(mark) { mark.said = :is_runner(bib) }
  }
}

fn Model.photograph(edit self, olga: TestClient, camera: Str, time: Int, people: [(Str, Int)]) {
  shot = shoot(olga, camera, at(time), people.map(((reading, left)) => (reading, box_at(left))))
  for i, (reading, left) in people {
    @marks.push(Mark {
      photo: shot.id,
      path: shot.tags[i],
      camera,
      time,
      reading,
      left,
      said: :nothing,
    })
  }
}

fn Model.finish(edit self, olga: TestClient, bib: Str, time: Int) {
  expect post_results(olga, [(bib, time)]).status() == 200
  @finishes.put(bib, time)
}

// Sends one step to the server, and makes the same change to the model.
fn Model.play(edit self, olga: TestClient, runners: [TestClient], step: Step) {
  match step {
    :finish(bib, time) => @finish(olga, pick(bibs, bib), pick(times, time))
    :finish_together(time) => {
      results: List<(Str, Int)> =
        List.filled_by(bibs.size, i => (bibs[i][..], times[(time + i) % times.size]))
      expect post_results(olga, results).status() == 200
      for (bib, seconds) in results { @finishes.put(bib, seconds) }
    }
    :disqualify(bib) => {
      had_result = @finishes.swap_remove(pick(bibs, bib)) is not none
      expect olga.delete("/results/{pick(bibs, bib)}").status()
        == if had_result { 204 } else { 404 }
    }
    :photograph(camera, time, first, second) => {
      @photograph(olga, pick(cameras, camera), pick(true_offsets, camera) + pick(times, time), [
        (pick(readings, first.reading), pick(lefts, first.left)),
        (pick(readings, second.reading), pick(lefts, second.left)),
      ])
    }
    :add_tag(tag, person) => {
      beside = copy (@marks.get(@newest(tag)) else return)
      (reading, left) = (pick(readings, person.reading), pick(lefts, person.left))
      tag_id = add_tags(olga, beside.photo, [(reading, box_at(left))]).text_at("ids.0")
      path = "/photos/{beside.photo}/tags/{tag_id}"
      after =
        (@marks.find_last_where(mark => mark.photo == beside.photo) else panic("it's there")) + 1
      @marks.insert(after, Mark { ..beside, path, reading, left, said: :nothing })
    }
    :correct(tag, person) => {
      edit mark = @marks.get(@newest(tag)) else return
      (reading, left) = (pick(readings, person.reading), pick(lefts, person.left))
      expect olga.put(mark.path, marking(reading, box_at(left))).status() == 204
      if reading != mark.reading { mark.said = :nothing }
      mark.reading = reading
      mark.left = left
    }
    :untag(tag) => {
      path = copy (@marks.get(@newest(tag)) else return).path
      expect olga.delete(path).status() == 204
      @marks.retain(mark => mark.path != path)
    }
    :remove_photo(tag) => {
      photo = copy (@marks.get(@newest(tag)) else return).photo
      expect olga.delete("/photos/{photo}").status() == 204
      @marks.retain(mark => mark.photo != photo)
    }
    :decide(tag, choice) => {
      chosen = choice.map(bib => pick(bibs, bib))
      is_refused = chosen is some(bib) and not @finishes.has(bib)
      edit mark = @marks.get(@newest(tag)) else return
      expect decide(olga, mark.path, chosen).status() == if is_refused { 409 } else { 204 }
      if not is_refused {
        mark.said = if chosen is some(bib) { :is_runner(bib) } else { :is_nobody }
        if chosen is some(bib) { @disputes.retain(ended => ended != (mark.photo, bib)) }
      }
    }
    :dispute(tag, who) => {
      (photo, bib) = (copy (@marks.get(@newest(tag)) else return).photo, pick(bibs, who))
      own = @marks.filter(mark => mark.photo == photo and @is_given(mark, bib))
      expect dispute(pick(runners, who), bib, photo).status()
        == if own.is_empty() { 404 } else { 204 }
      for edit mark in @marks {
        if own.has(mark) { mark.said = :is_not(bib) }
      }

      if not own.is_empty() { @disputes.push((photo, bib)) }
    }
    :opt_out(who) => {
      expect pick(runners, who).put("/galleries/{pick(bibs, who)}/opt-out", "").status() == 204
      @opted_out.push_unique(pick(bibs, who))
    }
    :opt_in(who) => {
      expect pick(runners, who).delete("/galleries/{pick(bibs, who)}/opt-out").status() == 204
      @opted_out.retain(bib => bib != pick(bibs, who))
    }
    :ask(who) => {
      bib = pick(bibs, who)
      expect ask(pick(runners, who), bib, "red cap").status()
        == if @finishes.has(bib) { 204 } else { 409 }
      if @finishes.has(bib) { @searching.push_unique(bib) }
    }
    :answer(who, lead, other_tag) => {
      leads = @leads(pick(bibs, who))
      var given = List<Mark>()
      if not leads.is_empty() { given.push(pick(leads, lead).mark) }
      if other_tag is some(tag) and @marks.get(@newest(tag)) is some(mark) { given.push(mark) }
      @answer(olga, pick(bibs, who), given)
    }
  }
}

// Picks a mark, counting back from the newest.
fn Model.newest(self, tag: Pick) -> Int { @marks.size - 1 - tag % max(@marks.size, 1) }

// The id and width of each photo in a list. The pages are small, so that there are often several.
fn read_pages(client: TestClient, path: Str) -> List<(Text, Int)> {
  var photos = List<(Text, Int)>(), from = ""
  loop {
    page = client.get("{path}?limit=8&from={from}")
    for i in 0..page.int_at("photos.size") {
      photos.push((page.text_at("photos.{i}.id"), page.int_at("photos.{i}.width")))
    }

    if page.json_at("next") == "null" { return photos }
    from = page.text_at("next")
  }
}

fn Model.compare(self, bib: Text, owner: TestClient, link: Str) {
  own = @marks.filter(mark => @is_given(mark, bib))
  var photos = own.map(mark => (copy mark.photo, 200))
  photos.dedup()
  expect read_pages(owner, "/galleries/{bib}/photos") == photos

  var crops = own.filter_map(mark => @widest_crop(mark).map(width => (copy mark.photo, width)))
  crops.dedup_by(crop => copy crop.0)
  expect read_pages(anonymous(), link) == crops

  // The pictures' routes agree with the lists. Most steps are about the newest photo.
  id = (@marks.last() else return).photo
  original = owner.get("/galleries/{bib}/photos/{id}/picture")
  expect original.status() == if photos.any(photo => photo.0 == id) { 200 } else { 404 }

  shared = anonymous().get("{link}/photos/{id}/picture")
  if crops.first_where(crop => crop.0 == id) is some((_, width)) {
    expect width_of(shared.bytes()) == width
  } else {
    expect shared.status() == 404
  }
}

fn Model.compare_squares(self, bib: Text, owner: TestClient, link: Str) {
  own = @marks.filter(mark => @is_given(mark, bib))
  page = owner.get("/galleries/{bib}/photos?limit=200")
  for i, id in photo_ids(page) {
    places = own.filter(mark => mark.photo == id).filter_map(mark => @square(mark))
    expect page.json_at("photos.{i}.shared_square")
      == if places.first() is some(left) {
        "\{\"left\":{left},\"top\":0,\"right\":{left + 64},\"bottom\":64}"
      } else {
        "null"
      }
  }

  newest = (@marks.last() else return).photo
  sent = anonymous().get("{link}/photos/{newest}/square")
  if own.any(mark => mark.photo == newest and @square(mark) is not none) {
    expect width_of(sent.bytes()) == 64
  } else {
    expect sent.status() == 404
  }
}

// Reads it from a JPEG's frame header.
fn width_of(file: [u8]) -> Int? { Int(try file.be16(try file.find_bytes([0xff, 0xc0]) + 7)) }

// A stale offset may take many steps to give anyone a wrong photo, so this looks at it directly.
fn Model.compare_cameras(self, olga: TestClient) {
  listed = olga.get("/cameras")
  seen = cameras.filter(camera => not @lags(camera).is_empty())
  expect listed.int_at("cameras.size") == seen.size
  for i, camera in seen {
    offset_ms = if @offset(camera) is some(seconds) { "{seconds * 1000}" } else { "null" }
    expect listed.text_at("cameras.{i}.name") == camera
    expect listed.int_at("cameras.{i}.runners") == @lags(camera).size
    expect listed.json_at("cameras.{i}.offset_ms") == offset_ms
  }
}

fn Model.compare_searches(self, olga: TestClient) {
  expect read_list(olga, "/searches", "searches", ["bib"], 2) == @searching
  for bib in @searching {
    expected = @leads(bib).map(lead => {
      "{tag_id(lead.mark.path)} {reasons[lead.why]} {lead.gap * 1000} {@is_box_hidden(lead.mark)}"
    })

    fields: List<Str> = ["tag", "why", "gap_ms", "hidden"]
    expect read_list(olga, "/searches/{bib}/leads", "leads", fields, 5) == expected
  }
}

fn play_day(steps: [Step]) {
  with_server(() => {
    olga = organizer()
    runners = bibs.map(bib => runner("runner{bib}", bib))
    links = List.filled_by(3, i => share(runners[i], bibs[i]))

    // North has seen enough runners to be calibrated, and south needs one more.
    var model = Model {}
    for i, pacer in ["P1", "P2", "P3"] {
      model.finish(olga, pacer, -500)
      model.photograph(olga, "north", -411 + i, [(pacer, 0)])
      if i > 0 { model.photograph(olga, "south", -4100, [(pacer, 0)]) }
    }

    for i, bib in bibs { model.finish(olga, bib, 10 * i) }
    model.photograph(olga, "north", 100, [("11", 0), ("12", 64), ("?1", 170)])
    for step in steps {
      model.play(olga, runners, step)
      model.compare_cameras(olga)
      model.compare_searches(olga)
      for i, bib in bibs {
        model.compare(bib, runners[i], links[i])
        model.compare_squares(bib, runners[i], links[i])
      }
    }
  })
}

type Day = List<Step> where it.size <= 60

test "galleries and links follow the model through any race day" (steps: Day) {
  set_time_limit(120s)
  play_day(steps)
}

fn random_step(edit rng: random.Rng) -> Step {
  (a, b) = (rng.below(120), rng.below(120))
  first = Person { reading: rng.below(120), left: rng.below(120) }
  second = Person { reading: rng.below(120), left: rng.below(120) }
  match rng.below(18) {
    0 | 1 => :finish(a, b)
    2 => :disqualify(a)
    3 | 4 | 5 => :photograph(a, b, first, second)
    6 | 7 => :correct(a, first)
    8 => :untag(a)
    9 => :remove_photo(a)
    10 => :decide(a, if b % 4 == 0 { none } else { some(b) })
    11 | 12 => :dispute(a, b)
    13 => :opt_out(a)
    14 => :finish_together(a)
    15 => :add_tag(a, first)
    else => :opt_in(a)
  }
}

// A generated list often has just a few kinds of step, and these have all of them.
test "galleries and links follow the model through busy race days" {
  set_time_limit(120s)
  var rng = random.new(each(1..=8))
  play_day(List.filled_by(100, _ => random_step(edit rng)))
}

// A step that's about the three newest tags, the results or the opt-outs.
fn step_on_one_photo(edit rng: random.Rng) -> Step {
  (tag, a, b) = (rng.below(3), rng.below(120), rng.below(120))
  person = Person { reading: rng.below(120), left: rng.below(120) }
  match rng.below(16) {
    0 | 1 => :finish(a, b)
    2 => :disqualify(a)
    3 | 4 => :add_tag(0, person)
    5 | 6 => :correct(tag, person)
    7 => :untag(tag)
    8 | 9 => :decide(tag, if b % 4 == 0 { none } else { some(a) })
    10 | 11 | 12 => :dispute(tag, a)
    13 => :opt_out(a)
    else => :opt_in(a)
  }
}

// On a busy day, little happens to a photo once it's been disputed.
test "galleries and links follow the model through quarrels over one photo" {
  set_time_limit(120s)
  var rng = random.new(each(1..=12))
  play_day(List.filled_by(60, _ => step_on_one_photo(edit rng)))
}

fn step_with_searches(edit rng: random.Rng) -> Step {
  (who, lead) = (rng.below(120), rng.below(120))
  match rng.below(12) {
    0 | 1 | 2 => :ask(who)
    3 => :answer(who, lead, none)
    4 => :answer(who, lead, rng.below(6))
    5 | 6 | 7 => step_on_one_photo(edit rng)
    else => random_step(edit rng)
  }
}

test "leads and answers follow the model through busy race days" {
  set_time_limit(120s)
  var rng = random.new(each(1..=10))
  play_day(List.filled_by(120, _ => step_with_searches(edit rng)))
}

// This ends with a tag "P2" that's a lead for runner 12.
test "leads follow the model when a digit is misread as a letter" {
  play_day([
    :untag(0),
    :untag(0),
    :correct(1, Person { reading: 1, left: 0 }),
    :add_tag(117, Person { reading: 119, left: 0 }),
    :add_tag(1, Person { reading: 0, left: 0 }),
    :ask(1),
  ])
}
