// These tests run the real server on a simulated network, disk and clock.
import server/scenarios { anonymous, day, kill, start, wait }
import ./scenes { hire, join, log_in, organizer, post_results, server_settings, set_role, sign_up }

with scenarios

fn with_server(scene: fn()) { scenarios.run(main, settings: server_settings, scene) }

test "staff import results, which survive a crash" {
  with_server(() => {
    olga = organizer()
    expect post_results(olga, [("101", 0), ("F2", 5)]).int_at("finishers") == 2
    kill()
    start([])
    expect post_results(olga, [("101", 1), ("103", 9)]).int_at("finishers") == 3
  })
}

test "results are refused from anyone else, or with a bad or repeated bib" {
  with_server(() => {
    expect post_results(anonymous(), [("101", 0)]).status() == 401
    expect post_results(sign_up("ann"), [("101", 0)]).status() == 403

    olga = organizer()
    for bib in ["", "1?1", "f2", "123456789", "101"] {
      expect post_results(olga, [("101", 0), (bib, 1)]).status() == 400
    }

    expect post_results(olga, []).int_at("finishers") == 0
  })
}

test "an old session needs the password to delete the account" {
  with_server(() => {
    ann = sign_up("ann")
    wait(day)
    expect ann.delete("/me").status() == 403
    expect ann.call("DELETE", "/me", `{"password":"ann password"}`).status() == 204
  })
}

test "staff give out roles up to their own, and only the organizer dismisses staff" {
  with_server(() => {
    (sam, cy) = (hire("sam", "staff"), hire("cy", "crew"))
    id = join("ann").text_at("id")
    ann = log_in("ann")
    expect post_results(cy, []).status() == 403
    expect set_role(cy, id, "crew").status() == 403
    expect set_role(sam, id, "organizer").status() == 403
    expect set_role(sam, "nobody", "crew").status() == 404

    expect set_role(sam, id, "staff").status() == 204
    expect post_results(ann, []).status() == 200
    expect set_role(sam, id, "runner").status() == 403
    expect set_role(organizer(), id, "runner").status() == 204
    expect post_results(ann, []).status() == 403
  })
}
