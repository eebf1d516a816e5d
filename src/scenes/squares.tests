// A runner's link gives a square of each photo, for posting.
import json
import server/scenarios { anonymous, kill, Reply, start, wait }
import ../crops { Rect }
import ../jpeg
import ./boxes { in_middle, on_left, on_right, rect, whole }
import ./races { Race }
import ./steps { add_tag, decide, hire, marking, photo_ids, post_results, share, Shot, with_server }

with scenarios

fn segment(marker: u8, body: [u8]) -> List<u8> {
  concat([[0xff, marker], u16(body.size + 2).be_bytes(), body])
}

// A gray JPEG of this part of an endless picture, with a comment and a color profile. Each block's
// detail is its column and its row. Every code and value is a byte, apart from one bit at each end.
fn patterned(area: Rect) -> List<u8> {
  (width, height) = (u16(area.right - area.left), u16(area.bottom - area.top))
  var file = concat([
    [0xff, 0xd8],
    segment(0xfe, "the camera's serial number"),
    segment(0xe2, "ICC_PROFILE wide"),
    segment(0xdb, concat([[0], List.filled(64, u8(1))])),
    segment(0xc0, concat([[8], height.be_bytes(), width.be_bytes(), [1, 1, 0x11, 0]])),
    segment(0xc4, [0x00, 0, 0, 0, 0, 0, 0, 0, 1, 0, 0, 0, 0, 0, 0, 0, 0, 0]),
    segment(0xc4, [0x10, 1, 0, 0, 0, 0, 0, 0, 1, 0, 0, 0, 0, 0, 0, 0, 0, 7, 0]),
    segment(0xda, [1, 1, 0, 0, 63, 0]),
  ])

  for y in area.top..area.bottom by 8 {
    for x in area.left..area.right by 8 { file.extend([0, u8(x / 8), u8(y / 8), 0x80]) }
  }

  concat([file, [0xff, 0xd9]])
}

const wide = patterned(whole)

// A field of a photo in Ann's gallery.
fn Race.listed(self, shot: Shot, field: Str) -> Text {
  page = @ann.get("/galleries/101/photos")
  at = photo_ids(page).find(shot.id) else panic("it's Ann's photo")
  page.json_at("photos.{at}.{field}")
}

fn fetch(link: Str, shot: Shot) -> Reply { anonymous().get("{link}/photos/{shot.id}/square") }

// The gallery lists this square, and the link sends just its pixels.
fn Race.expect_square(self, shot: Shot, square: Rect) {
  expect @listed(shot, "shared_square") == json.encode(square)

  (sent, just_those) = (fetch(@link, shot), patterned(square))
  size = rect(0, 0, square.right - square.left, square.bottom - square.top)
  expect sent.status() == 200 and sent.bytes() == jpeg.parse(just_those).crop(size)
  expect sent.header("content-type") == "image/jpeg" and sent.header("cache-control") == "no-store"
  expect sent.bytes().contains("ICC_PROFILE wide") and not sent.bytes().contains("serial number")
}

fn Race.expect_no_square(self, shot: Shot) {
  expect @listed(shot, "shared_square") == "null" and fetch(@link, shot).status() == 404
}

test "a square has the runner in it, and the link's other picture is still whole" {
  with_server(() => {
    race = Race()
    (a, b) =
      (race.shoot([("101", on_left)], file: wide), race.shoot([("101", on_right)], file: wide))
    race.expect_square(a, rect(0, 0, 160, 160))
    race.expect_square(b, rect(160, 0, 320, 160))
    for i, shot in [a, b] {
      expect race.listed(shot, "shared_crop") == json.encode(whole)
      expect anonymous().get(race.link).json_at("photos.{i}")
        == "\{\"id\":\"{shot.id}\",\"width\":320,\"height\":160}"
    }
  })
}

test "a square is as near the runner's center as it can be, and a tie goes left" {
  with_server(() => {
    race = Race()
    race.expect_square(
      race.shoot([("101", rect(128, 16, 176, 144))], file: wide),
      rect(64, 0, 224, 160),
    )
    race.expect_square(
      race.shoot([("101", rect(129, 16, 176, 144))], file: wide),
      rect(80, 0, 240, 160),
    )
  })
}

test "there's no square if the runner is past the last grid line, or the photo is too thin" {
  with_server(() => {
    race = Race()
    tall = rect(0, 0, 170, 330)
    race.expect_square(
      race.shoot([("101", rect(20, 200, 100, 300))], file: patterned(tall)),
      rect(0, 160, 160, 320),
    )

    too_low = race.shoot([("101", rect(20, 200, 100, 321))], file: patterned(tall))
    race.expect_no_square(too_low)
    expect anonymous().get("{race.link}/photos/{too_low.id}/picture").status() == 200

    race.expect_no_square(
      race.shoot([("101", rect(0, 0, 10, 10))], file: patterned(rect(0, 0, 320, 15)))
    )
  })
}

test "a square follows a correction, and is around the first of the runner's boxes that has one" {
  with_server(() => {
    (race, cy) = (Race(), hire("cy", "crew"))
    shot = race.shoot([("101", rect(16, 16, 176, 144))], file: wide)
    race.expect_square(shot, rect(16, 0, 176, 160))
    expect cy.put(shot.tags[0], marking("101", rect(8, 16, 168, 144))).status() == 204
    race.expect_no_square(shot)

    _ = add_tag(cy, shot.id, "101", on_right)
    race.expect_square(shot, rect(160, 0, 320, 160))
    _ = add_tag(cy, shot.id, "101", on_left)
    race.expect_square(shot, rect(160, 0, 320, 160))

    // A corrected tag keeps its place.
    expect cy.put(shot.tags[0], marking("101", in_middle)).status() == 204
    kill()
    start([])
    race.expect_square(shot, rect(64, 0, 224, 160))
  })
}

test "a link gives only its own gallery's squares, and only until it's revoked" {
  with_server(() => {
    race = Race()
    (a, b) =
      (race.shoot([("101", on_left)], file: wide), race.shoot([("102", on_right)], file: wide))
    expect fetch(race.link, a).status() == 200 and fetch(share(race.bo, "102"), b).status() == 200
    expect fetch(race.link, b).status() == 404 and fetch("/shared/guess", a).status() == 404

    race.revoke_link()
    expect fetch(race.link, a).status() == 404
  })
}

test "a square goes with a dispute, its photo, the claim or the link's lifetime" {
  with_server(() => {
    race = Race()
    shot = race.shoot([("101", on_left)], file: wide)
    expect fetch(race.link, shot).status() == 200
    match each(0..4) {
      0 => race.ann_disputes(shot)
      1 => expect race.olga.delete("/photos/{shot.id}").status() == 204
      2 => expect race.olga.delete("/galleries/101/claim").status() == 204
      else => wait(24h)
    }

    expect fetch(race.link, shot).status() == 404
  })
}

test "a square moves clear of someone who opts out, or is withheld if it can't" {
  with_server(() => {
    race = Race()
    beside = race.shoot([("101", in_middle), ("102", rect(200, 16, 230, 144))], file: wide)
    too_near = race.shoot([("101", on_left), ("102", in_middle)], file: wide)
    race.bo_opts_out()
    race.expect_square(beside, rect(32, 0, 192, 160))
    race.expect_no_square(too_near)
    expect race.listed(too_near, "shared_crop") == json.encode(rect(0, 0, 128, 160))

    expect race.bo.delete("/galleries/102/opt-out").status() == 204
    race.expect_square(beside, rect(64, 0, 224, 160))
    race.expect_square(too_near, rect(0, 0, 160, 160))

    expect race.ann.put("/galleries/101/opt-out", "").status() == 204
    for shot in [beside, too_near] { race.expect_no_square(shot) }
  })
}

test "a square may be around another box than the crop is, when someone who opted out is between" {
  with_server(() => {
    race = Race()
    shot = race.shoot(
      [("101", on_left), ("102", rect(100, 16, 130, 144)), ("101", on_right)],
      file: wide,
    )
    race.bo_opts_out()
    expect race.listed(shot, "shared_crop") == json.encode(rect(0, 0, 96, 160))
    race.expect_square(shot, rect(160, 0, 320, 160))
  })
}

test "a square leaves out a partly read bib that may be someone who opted out, until it's decided" {
  with_server(() => {
    race = Race()
    expect post_results(race.olga, [("102", 60), ("202", 0)]).status() == 200
    shot = race.shoot([("101", in_middle), ("?02", rect(40, 16, 70, 144))], file: wide)
    race.bo_opts_out()
    race.expect_square(shot, rect(80, 0, 240, 160))
    expect decide(race.olga, shot.tags[1], "202").status() == 204
    race.expect_square(shot, rect(64, 0, 224, 160))
  })
}
