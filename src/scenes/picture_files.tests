// No picture's file is lost or left behind, whatever crashes, fails or is restored.
import json
import tasks
import server/scenarios {
  anonymous, kill, read_file_bytes, remove_file, Reply, send_sigterm, set_disk_fault, start,
  stored_rows, TestClient, wait, write_file,
}
import ../main
import ./boxes { box_at, race_picture }
import ./races { Race }
import ./steps {
  at, fetch_picture, organizer, photo_ids, picture_count, server_settings, upload, visit,
  with_server,
}

with scenarios

fn upload_once(client: TestClient, i: Int) -> Reply {
  upload(client.with_header("idempotency-key", "key-{i}"), "north", at(i))
}

test "whatever fails, an acknowledged photo keeps its file, and a retry doesn't add it twice" {
  with_server(() => {
    olga = organizer()
    replies = simulate(() => tasks.map_index(2, i => upload_once(olga, i)))
    for reply in replies {
      if reply.end is :status(201) {
        expect olga.get("/photos/{reply.text_at("id")}/picture").bytes() == race_picture
      }
    }

    for i in 0..2 {
      id = upload_once(olga, i).text_at("id")
      expect olga.get("/photos/{id}/picture").bytes() == race_picture
    }

    kill()
    start([])
    expect olga.get("/photos").int_at("photos.size") == 2 and picture_count() == 2
  })
}

test "a start clears away a save that couldn't clean up after itself" {
  with_server(() => {
    olga = organizer()
    _ = simulate(
      replay: "error(Disk.publish, 2, failed(other)), error(Disk.unlink, 1, failed(other))",
      () => upload(olga, "north", at(0)),
    )
    expect picture_count() == 1
    kill()
    start([])
    expect picture_count() == 0
  })
}

test "after a crash during its removal, a photo has a file only if it's still listed" {
  with_server(() => {
    olga = organizer()
    id = upload(olga, "north", at(0)).text_at("id")
    _ = simulate(() => olga.delete("/photos/{id}"))
    kill()
    start([])
    expect picture_count() == olga.get("/photos").int_at("photos.size")
  })
}

test "a photo isn't removed unless its file can be marked" {
  with_server(() => {
    olga = organizer()
    id = upload(olga, "north", at(0)).text_at("id")
    removal =
      simulate(replay: "error(Disk.publish, 1, failed(other))", () => olga.delete("/photos/{id}"))
    expect removal.status() == 503 and olga.get("/photos/{id}/picture").bytes() == race_picture
  })
}

test "an upload or a removal that a full disk refuses changes no picture" {
  with_server(() => {
    olga = organizer()
    without_photo = back_up_store()
    start([])
    id = upload(olga, "north", at(0)).text_at("id")

    set_disk_fault(:full)
    expect upload(olga, "north", at(1)).status() == 507
      and olga.delete("/photos/{id}").status() == 507
    set_disk_fault(:ok)
    expect olga.get("/photos/{id}/picture").bytes() == race_picture
    start_with_store(without_photo)
    expect picture_count() == 1
  })
}

// None of these orders removes the file just before it's opened. pictures.tests has that case.
test "a picture that's removed during a visit is sent whole or not found" {
  with_server(() => {
    race = Race([("101", 0)])
    id = race.shoot([("101", box_at(20))]).id
    whole = fetch_picture(race.link, id).bytes()
    replies = simulate(only: [], () => {
      tasks.map_index(2, i => if i == 0 {
        race.olga.delete("/photos/{id}")
      } else {
        fetch_picture(race.link, id)
      })
    })

    expect replies[0].status() == 204
    expect replies[1].status() == 404 or replies[1].bytes() == whole
  })
}

// The path of the newest photo's file.
fn newest_file() -> Text {
  row = stored_rows("photos").last() else panic("there's a photo")
  "data/pictures/{json.parse(row.value).at("file").text()}"
}

test "a picture that's removed while its file is being read is sent whole" {
  with_server(() => {
    race = Race([("101", 0)])
    id = race.shoot([("101", box_at(20))]).id
    (client, prefix) =
      [(anonymous(), race.link), (race.ann, "/galleries/101"), (race.olga, "")][each(0..3)]

    path = "{prefix}/photos/{id}/picture"
    whole = client.get(path).bytes()

    // The download is held at the file until the photo has gone. The scene fails if it never gets
    // that far. It blocks one of the server's cores, and the removal comes to another.
    set_disk_fault(:stalled(newest_file()))
    replies = tasks.map_index(2, i => {
      if i == 0 { return client.get(path) }
      wait(1s)
      removal = race.olga.delete("/photos/{id}")
      set_disk_fault(:ok)
      removal
    })

    expect replies.map(reply => reply.status()) == [200, 204]
    expect replies[0].bytes() == whole and client.get(path).status() == 404
  })
}

test "a file that's lost while its photo is still listed is the server's fault" {
  with_server(() => {
    race = Race([("101", 0)])
    id = race.shoot([("101", box_at(20))]).id
    remove_file(newest_file())
    expect fetch_picture(race.link, id).status() == 503 and visit(race.link) == [id]
    expect race.olga.delete("/photos/{id}").status() == 204 and visit(race.link) == []
  })
}

test "a start with an empty store leaves the folder of pictures alone" {
  path = "data/pictures/{each("0123456789abcdef0123456789abcdef.jpg", "lost+found/12")}"
  scenarios.run(main.main, settings: server_settings, files: [(path, race_picture)], () => {
    expect anonymous().get("/healthz").status() == 200
    expect read_file_bytes(path) == race_picture
  })
}

const store_files: List<Text> = ["0", "1", "end", "repeats"].map(name => "data/state.{name}")

// Stops the server, and returns the contents of `store_files`.
fn back_up_store() -> List<List<u8>?> {
  send_sigterm()
  store_files.map(path => read_file_bytes(path))
}

fn start_with_store(backup: [List<u8>?]) {
  send_sigterm()
  for i, path in store_files {
    if backup[i] is some(contents) { write_file(path, contents) } else { remove_file(path) }
  }

  start([])
}

type PictureStep = upload | repeat_upload | remove | back_up
type PictureSteps = List<PictureStep> where it.size <= 8

test "no start loses a picture, whichever backup of the store it's given" (steps: PictureSteps) {
  set_time_limit(120s)
  with_server(() => {
    olga = organizer()
    var ids = List<Text>(), backups = List<(List<Text>, List<List<u8>?>)>()
    for i, step in [PictureStep.back_up] + steps + [PictureStep.back_up] {
      match step {
        :upload => ids.push(upload(olga, "north", at(i)).text_at("id"))
        :repeat_upload => for _ in 0..2 { ids.push_unique(upload_once(olga, i).text_at("id")) }
        :remove => expect olga.delete("/photos/{ids.pop() else continue}").status() == 204
        :back_up => {
          backups.push((ids, back_up_store()))
          start([])
        }
      }
    }

    for (listed, backup) in backups {
      start_with_store(backup)
      expect photo_ids(olga.get("/photos")) == listed and picture_count() == ids.size
    }

    for id in ids {
      expect olga.get("/photos/{id}/picture").bytes() == race_picture
    }
  })
}
