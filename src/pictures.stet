// The picture files, which are kept beside the store in DATA/pictures. A file is saved before the
// row that names it and removed after it, so a crash can leave a spare file but never a missing
// one.
//
// A file without a row isn't always spare, since the store may be an older backup. So while its row
// is being added or removed, a file is *pending*, which an empty NAME.pending beside it says.
import error
import file_changes
import io
import settings
import server/http { Request, Response }
import ./crops { Rect }
import ./jpeg { BadJpeg }
import ./secrets { new_secret }
import ./state { database }

pub const max_bytes = 32 << 20

// For the routes that hold a whole picture in memory.
pub const options = http.Options { max_body: max_bytes, cpu: 5s, memory: 512 << 20 }

pub type Folder { path: Path }

const pending_suffix = ".pending"

// Clears away what a crash has left, so call it before serving.
pub fn open_folder(in_use: Set<Text>) -> Folder {
  data_folder = settings.path("DATA") else "data"
  path: Path = "{data_folder}/pictures"
  io.make_folders(path)
  if file_changes.remove_temps(path) > 0 { io.sync(path) }
  for entry in io.list_names(path) {
    name = entry.strip_suffix(pending_suffix) else continue
    if not name.ends_with(".jpg") { continue }
    if not in_use.has(name) { io.remove("{path}/{name}") }
    io.remove("{path}/{entry}")
  }

  Folder { path }
}

fn path_of(name: Str) -> Path { "{settings.Given<Folder>.get().path}/{name}" }

// Returns the picture's size. It reads every block, so that no later crop can fail.
pub fn check_upload(file: [u8]) -> Rect {
  {
    picture = jpeg.parse(file)
    _ = picture.crop(picture.frame)
    picture.frame
  } catch e {
    fail refusal(e)
  }
}

fn refusal(reason: BadJpeg) -> error.Error {
  match reason {
    :not_jpeg => error.new(415, "Send a JPEG file.", code: "not_jpeg")
    :unsupported => error.new(415, "Save it as a baseline JPEG.", code: "unsupported_jpeg")
    :rotated =>
      error.new(415, "Rotate the pixels, and not just the Exif tag.", code: "rotated_jpeg")
    :damaged => error.bad_request("The JPEG file is damaged.", code: "damaged_jpeg")
  }
}

// Returns the new file's name. It's pending until it's passed to `keep` or `discard`.
pub fn save(file: [u8]) -> Text {
  name = "{new_secret()}.jpg"
  mark_pending(name)
  io.save(path_of(name), file) catch e {
    discard(name)
    fail e
  }

  name
}

pub fn mark_pending(name: Str) { io.save(mark_of(name), "") }

// If this or `discard` goes wrong, the next start finishes the job.
pub fn keep(name: Str) {
  io.remove(mark_of(name)) catch e { Log.line("couldn't unmark a picture: {e}") }
}

pub fn discard(name: Str) {
  {
    io.remove(path_of(name))
    io.remove(mark_of(name))
  } catch e {
    Log.line("couldn't remove a picture: {e}")
  }
}

fn mark_of(name: Str) -> Path { path_of("{name}{pending_suffix}") }

pub fn send_original(id: Str, name: Str) -> Response { respond(read_file(id, name)) }

// Even a crop of the whole picture is cut afresh, so that it has none of the camera's metadata.
pub fn send_crop(request: Request, id: Str, name: Str, area: Rect) -> Response {
  claim if succeeds { last respond returned sent and identical(sent, result) }
  claim before respond(sent) {
    any jpeg.Jpeg.crop(_, cut) returned cropped { cut == area and cropped == sent }
  }

  claim before jpeg.parse(file) { read_file(name: name) returned file }

  file = read_file(id, name)
  respond(request.compute(() => {
    jpeg.parse(file).crop(area) catch _ { fail error.new(500, "a stored picture is damaged") }
  }))
}

fn read_file(id: Str, name: Str) -> List<u8> {
  io.read(path_of(name)) catch e {
    // Staff may have removed the photo since the caller read its row.
    if not database.state().photos.has(id) { fail error.not_found() }
    fail e
  }
}

// A cached copy would outlive a correction or an opt-out.
fn respond(take file: List<u8>) -> Response {
  http.user_file("image/jpeg", file).header("cache-control", "no-store")
}
