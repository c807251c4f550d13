// Fetches a patch's photographs, one at a time, and only while its screen is showing.
//
// Over HTTP/1.1 a browser has six connections for all its tabs, and an <img src> keeps one until
// its picture has come, even after it has left the page. Here photographs take one, uploads up to
// three and following changes one, which leaves one for a report of harm.
import tab
import web
import ../../src/patches { ShownPatch }
import ../../src/photos { ShownPhoto }

const retry_after = 2s

// By id. It only keeps the latest patch's, and the browser's cache has any others.
var files = Map<Text, File>()

// The id of the one that's open in the viewer, which goes first.
var viewed: Text? = none

pub fn put_first(id: Text?) { @viewed = id }

pub fn file_of(photo: ShownPhoto) -> File? { @files.get(photo.id) }

pub view PhotoFetcher(patch: ShownPatch, taken: List<ShownPhoto>) {
  // One that fails goes to the back, so that it doesn't keep the others from coming.
  var failures = Map<Text, Int>()
  live missing = taken.filter(it => not @files.has(it.id))
  live next = @missing.min_by(it => (@viewed != it.id, @failures.get(it.id) else 0))

  task forget_others {
    restart on taken

    @files.retain((id, _) => taken.any(it => it.id == id))
  }

  // Stopping this ends its request.
  task fetch {
    run while tab.visible and not Server.session_ended
    restart on @next?.id

    photo = @next else return
    loop {
      if await download(patch, photo) is some(file) {
        @files[photo.id] = file
        return
      }

      await sleep(retry_after)
      @failures.get_or_insert(photo.id, 0) += 1
    }
  }
}

fn download(patch: ShownPatch, photo: ShownPhoto) -> File? {
  // The server has the browser ask before each use of its copy, so that's never stale.
  request = web.Request { stale_ok: true }
  sent = await web.send("/photos/{patch.area_id}/{patch.number}/{photo.id}", request)
  :response(reply) = sent else return none
  media_type = try reply.header("content-type")
  if not reply.ok() or not media_type.starts_with("image/") { return none }
  Files.from_bytes(photo.name, media_type, reply.body)
}
