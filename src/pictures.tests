import system { FakeDisk, FakeEnv }
import server/saved_state

with Fs, Disk, FileInfo, FileControl = FakeDisk.new(), Env = FakeEnv {}

// A download reads the photo's row and then its file. This is what it finds if staff remove the
// photo between the two. No scene can time that, since nothing there waits.
test "a picture that's removed once its row has been read is not found" {
  with saved_state.Store = database.open(), settings.Given = settings.give(open_folder(Set())) {
    name = save("a picture")
    expect read_file("removed", name) == "a picture"
    discard(name)
    expect read_file("removed", name) fails error.Error { status: 404, .. }
    expect send_original("removed", name) fails error.Error { status: 404, .. }
  }
}
