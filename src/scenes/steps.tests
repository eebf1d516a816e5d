// Steps that the tests of the whole server share.
import json
import server/scenarios { anonymous, as_user, count_files_containing, Reply, TestClient }
import ../crops { Rect }
import ./boxes { race_picture }
import ./restarts { prepare_and_serve }

pub const server_settings: List<Text> = ["ORGANIZER_NAME=olga", "ORGANIZER_PASSWORD=olga password"]

pub fn with_server(scene: fn()) {
  scenarios.run(prepare_and_serve, settings: server_settings, scene)
}

pub fn join(name: Str) -> Reply {
  anonymous().post("/join", "name={name}&password={name}+password", :form)
}

pub fn sign_up(name: Str) -> TestClient { as_user(name).with_login(join(name)) }

pub fn log_in(name: Str) -> TestClient {
  as_user(name)
    .with_login(anonymous().post("/login", "name={name}&password={name}+password", :form))
}

pub fn organizer() -> TestClient { log_in("olga") }

pub fn set_role(client: TestClient, id: Str, role: Str) -> Reply {
  client.put("/members/{id}/role", json.object().put("role", role).finish())
}

pub fn hire(name: Str, role: Str) -> TestClient {
  joined = join(name)
  expect set_role(organizer(), joined.text_at("id"), role).status() == 204
  as_user(name).with_login(joined)
}

// A time on the day of the race, as seconds after noon.
pub fn at(seconds: Int) -> Moment { Moment.from_seconds(1_803_816_000 + seconds) }

data Finish is json.Json { bib: Text, finished_at: Moment }

pub fn post_results(client: TestClient, finishes: [(Str, Int)]) -> Reply {
  results = finishes.map(((bib, seconds)) => Finish { bib, finished_at: at(seconds) })
  client.post("/results", json.object().put("results", results).finish())
}

pub fn issue_code(bib: Str) -> Text {
  organizer().post("/claim-codes", "\{\"bibs\":[\"{bib}\"]}").text_at("codes.0.code")
}

pub fn send_code(client: TestClient, bib: Str, code: Str) -> Reply {
  client.post("/galleries/{bib}/claim", json.object().put("code", code).finish())
}

// Signs up a member who owns this bib's gallery.
pub fn runner(name: Str, bib: Str) -> TestClient {
  client = sign_up(name)
  expect send_code(client, bib, issue_code(bib)).status() == 204
  client
}

pub fn upload(
  client: TestClient,
  camera: Str,
  taken_at: Moment,
  file: [u8] = race_picture,
) -> Reply {
  client.call_with_bytes("POST", "/photos?camera={camera}&taken_at={taken_at}", file)
}

// These letters are in the sample picture's Huffman tables.
pub fn picture_count() -> Int { count_files_containing("CDEFGHIJSTUVWXYZ") }

pub fn marking(reading: Str, box: Rect) -> Text {
  json.object().put("reading", reading).put("box", box).finish()
}

pub fn add_tags(client: TestClient, id: Str, people: [(Str, Rect)]) -> Reply {
  markings = people.map(((reading, box)) => marking(reading, box)).join(",")
  client.post("/photos/{id}/tags", "\{\"tags\":[{markings}]}")
}

// Returns the new tag's path.
pub fn add_tag(client: TestClient, id: Str, reading: Str, box: Rect) -> Text {
  "/photos/{id}/tags/{add_tags(client, id, [(reading, box)]).text_at("ids.0")}"
}

// A photo, with the path of each of its tags.
pub data Shot { id: Text, tags: List<Text> }

// Uploads a photo and tags it. `taken_at` is by the camera's clock.
pub fn shoot(
  client: TestClient,
  camera: Str,
  taken_at: Moment,
  people: [(Str, Rect)],
  file: [u8] = race_picture,
) -> Shot {
  id = upload(client, camera, taken_at, file).text_at("id")
  added = add_tags(client, id, people)
  Shot {
    id,
    tags: List.filled_by(people.size, i => "/photos/{id}/tags/{added.text_at("ids.{i}")}"),
  }
}

pub fn photo_ids(reply: Reply) -> List<Text> {
  List.filled_by(reply.int_at("photos.size"), i => reply.text_at("photos.{i}.id"))
}

pub fn gallery(client: TestClient, bib: Str) -> List<Text> {
  photo_ids(client.get("/galleries/{bib}/photos"))
}

// The `shared_crop` of a gallery's first photo.
pub fn offered_crop(client: TestClient, bib: Str) -> Text {
  client.get("/galleries/{bib}/photos").json_at("photos.0.shared_crop")
}

pub fn decide(client: TestClient, tag_path: Str, bib: Str?) -> Reply {
  chosen = if bib is some(text) { json.quote(text) } else { "null" }
  client.put("{tag_path}/decision", "\{\"bib\":{chosen}}")
}

pub fn dispute(client: TestClient, bib: Str, id: Str) -> Reply {
  client.post("/galleries/{bib}/photos/{id}/dispute", `{"reason":"I wore red"}`)
}

pub fn make_link(client: TestClient, bib: Str, seconds: Int) -> Reply {
  client.post("/galleries/{bib}/links", json.object().put("lifetime_seconds", seconds).finish())
}

// Returns the path of a new link that lasts a day.
pub fn share(client: TestClient, bib: Str) -> Text {
  "/shared/{make_link(client, bib, 86_400).text_at("token")}"
}

pub fn visit(link: Str) -> List<Text> { photo_ids(anonymous().get(link)) }

pub fn fetch_picture(link: Str, id: Str) -> Reply { anonymous().get("{link}/photos/{id}/picture") }

pub fn ask(client: TestClient, bib: Str, description: Str) -> Reply {
  client.put("/galleries/{bib}/search", json.object().put("description", description).finish())
}

// Reads every page of a list, and joins these fields of each item.
pub fn read_list(
  client: TestClient,
  path: Str,
  name: Str,
  fields: [Str],
  limit: Int,
) -> List<Text> {
  var items = List<Text>(), from = ""
  loop {
    page = client.get("{path}?limit={limit}&from={from}")
    size = page.int_at("{name}.size")
    for i in 0..size {
      items.push(fields.map(field => page.json_at("{name}.{i}.{field}").replace(`"`, "")).join(" "))
    }

    is_last = page.json_at("next") == "null"
    expect size == limit or (is_last and size < limit)
    if is_last { return items }
    from = page.text_at("next")
  }
}

pub fn tag_id(tag_path: Str) -> Str { tag_path.cut_last('/').1 else panic("it's a path") }

// The id of this bib's open search, if the client is shown one.
pub fn search_id(client: TestClient, bib: Str) -> Text {
  page = client.get("/searches")
  if page.status() != 200 { return "unknown" }
  for i in 0..page.int_at("searches.size") {
    if page.text_at("searches.{i}.bib") == bib { return page.text_at("searches.{i}.id") }
  }

  "unknown"
}

// Answers the search that's open now. `tags` has the path of each tag to give.
pub fn answer(client: TestClient, bib: Str, tags: [Text], note: Str = "") -> Reply {
  answer_by_id(client, bib, search_id(client, bib), tags, note)
}

pub fn answer_by_id(
  client: TestClient,
  bib: Str,
  search: Str,
  tags: [Text] = [],
  note: Str = "",
) -> Reply {
  entries = tags.map(path => {
    id = path.trim_prefix("/photos/").cut('/').0
    json.object().put("photo", id).put("tag", tag_id(path)).finish()
  })

  client.post(
    "/searches/{bib}/answer",
    "\{\"search\":{json.quote(search)},\"tags\":[{entries.join(",")}],\"note\":{json.quote(note)}}",
  )
}
