// What the crew and staff enter: results, photos and tags.
import server/scenarios { anonymous, kill, start }
import ./boxes { box_at, race_picture }
import ./steps {
  add_tags, at, hire, marking, organizer, picture_count, post_results, sign_up, upload, with_server,
}

with scenarios

test "staff import results, which survive a crash" {
  with_server(() => {
    olga = organizer()
    expect post_results(olga, [("101", 0), ("F2", 5)]).int_at("finishers") == 2
    kill()
    start([])
    expect post_results(olga, [("101", 1), ("103", 9)]).int_at("finishers") == 3
  })
}

test "results are refused from anyone else, or with a bad or repeated bib" {
  with_server(() => {
    expect post_results(anonymous(), [("101", 0)]).status() == 401
    expect post_results(sign_up("ann"), [("101", 0)]).status() == 403

    olga = organizer()
    for bib in ["", "1?1", "f2", "123456789", "101"] {
      expect post_results(olga, [("101", 0), (bib, 1)]).status() == 400
    }

    expect post_results(olga, []).int_at("finishers") == 0
  })
}

test "the crew upload a photo and get it back, and staff remove it" {
  with_server(() => {
    (cy, ann) = (hire("cy", "crew"), sign_up("ann"))
    expect upload(ann, "north", at(0)).status() == 403
    id = upload(cy, "north", at(0)).text_at("id")
    kill()
    start([])

    expect cy.get("/photos").int_at("photos.0.width") == 200
    expect cy.get("/photos/{id}").text_at("taken_at") == "2027-02-28T12:00:00.000Z"
    expect cy.get("/photos/{id}/picture").bytes() == race_picture
    for path in ["/photos", "/photos/{id}", "/photos/{id}/picture"] {
      expect ann.get(path).status() == 403
    }

    expect cy.delete("/photos/{id}").status() == 403
    expect organizer().delete("/photos/{id}").status() == 204
    expect cy.get("/photos/{id}/picture").status() == 404
    expect picture_count() == 0
  })
}

test "a picture that couldn't be cropped later is refused" {
  with_server(() => {
    olga = organizer()
    expect upload(olga, "north", at(0), "GIF89a").text_at("error") == "not_jpeg"
    expect upload(olga, "north", at(0), race_picture[..3000]).text_at("error") == "damaged_jpeg"
    expect upload(olga, "", at(0)).status() == 400
    expect picture_count() == 0
  })
}

test "the crew add, correct and remove tags" {
  with_server(() => {
    cy = hire("cy", "crew")
    id = upload(cy, "north", at(0)).text_at("id")
    expect add_tags(sign_up("ann"), id, [("101", box_at(0))]).status() == 403
    added = add_tags(cy, id, [("101", box_at(0)), ("1?2", box_at(170))])
    (first, second) = (added.text_at("ids.0"), added.text_at("ids.1"))
    expect cy.put("/photos/{id}/tags/{second}", marking("*02", box_at(100))).status() == 204
    expect cy.delete("/photos/{id}/tags/{first}").status() == 204
    expect cy.put("/photos/{id}/tags/{first}", marking("101", box_at(0))).status() == 404

    photo = cy.get("/photos/{id}")
    expect photo.int_at("tags.size") == 1 and photo.text_at("tags.0.reading") == "*02"
    expect photo.int_at("tags.0.box.left") == 100
    expect organizer().delete("/photos/{id}").status() == 204
  })
}

test "no tag is saved if one is malformed, outside the picture or one too many" {
  with_server(() => {
    olga = organizer()
    id = upload(olga, "north", at(0)).text_at("id")
    expect add_tags(olga, id, [("101", box_at(0)), ("1*2", box_at(0))]).status() == 400
    expect add_tags(olga, id, [("101", box_at(0)), ("102", box_at(171))]).text_at("error")
      == "bad_box"
    expect add_tags(olga, id, List.filled(101, ("*", box_at(0)))).status() == 409
    expect olga.get("/photos/{id}").int_at("tags.size") == 0

    tag_id = add_tags(olga, id, List.filled(100, ("*", box_at(0)))).text_at("ids.99")
    expect olga.put("/photos/{id}/tags/{tag_id}", marking("101", box_at(171))).text_at("error")
      == "bad_box"
  })
}
