// Members, their roles, and the galleries that they claim.
import tasks
import server/scenarios { anonymous, day, wait }
import ./boxes { box_at }
import ./races { Race }
import ./steps {
  gallery, hire, issue_code, join, log_in, organizer, post_results, runner, send_code, set_role,
  sign_up, with_server,
}

with scenarios

test "an old session needs the password to delete the account" {
  with_server(() => {
    ann = sign_up("ann")
    wait(day)
    expect ann.delete("/me").status() == 403
    expect ann.call("DELETE", "/me", `{"password":"ann password"}`).status() == 204
  })
}

test "staff give out roles up to their own, and only the organizer dismisses staff" {
  with_server(() => {
    (sam, cy) = (hire("sam", "staff"), hire("cy", "crew"))
    id = join("ann").text_at("id")
    ann = log_in("ann")
    expect post_results(cy, []).status() == 403
    expect set_role(cy, id, "crew").status() == 403
    expect set_role(sam, id, "organizer").status() == 403
    expect set_role(sam, "nobody", "crew").status() == 404

    expect set_role(sam, id, "staff").status() == 204
    expect post_results(ann, []).status() == 200
    expect set_role(sam, id, "runner").status() == 403
    expect set_role(organizer(), id, "runner").status() == 204
    expect post_results(ann, []).status() == 403
  })
}

test "a gallery is claimed once, with its own latest code" {
  with_server(() => {
    (ann, bo) = (sign_up("ann"), sign_up("bo"))
    (lost, code, other) = (issue_code("101"), issue_code("101"), issue_code("102"))
    for wrong in [lost, other, ""] { expect send_code(ann, "101", wrong).status() == 403 }
    expect send_code(ann, "101", code).status() == 204
    expect send_code(ann, "101", code).status() == 204
    expect send_code(bo, "101", code).status() == 403
    expect ann.get("/galleries").json_at("galleries") == `[{"bib":"101","opted_out":false}]`
    expect bo.get("/galleries").json_at("galleries") == "[]"

    again = organizer().post("/claim-codes", `{"bibs":["101"]}`)
    expect again.body == `{"codes":[],"already_claimed":["101"]}`
  })
}

test "when two members send the same code, only one gets the gallery" {
  with_server(() => {
    (rivals, code) = ([sign_up("ann"), sign_up("bo")], issue_code("101"))
    statuses =
      simulate(only: [], () => tasks.map_index(2, i => send_code(rivals[i], "101", code).status()))
    expect statuses.has(204) and statuses.has(403)
  })
}

test "a gallery can be claimed again once staff take it back or its owner leaves" {
  with_server(() => {
    ann = runner("ann", "101")
    expect organizer().delete("/galleries/101/claim").status() == 204
    expect ann.get("/galleries").json_at("galleries") == "[]"

    expect runner("bo", "101").delete("/me").status() == 204
    wait(1m)
    expect runner("cy", "101").get("/galleries").json_at("galleries")
      == `[{"bib":"101","opted_out":false}]`
  })
}

test "only its owner opens a gallery" {
  with_server(() => {
    race = Race([("101", 0)])
    shot = race.shoot([("101", box_at(0))])
    expect gallery(race.ann, "101") == [shot.id]
    _ = race.olga.delete("/galleries/101/claim")
    for path in ["/galleries/101/photos", "/galleries/101/photos/{shot.id}/picture"] {
      expect anonymous().get(path).status() == 401
      for client in [race.ann, race.olga] { expect client.get(path).status() == 404 }
    }
  })
}
