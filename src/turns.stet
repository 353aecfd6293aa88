// Uploads take turns to be read and scored, since that needs many times a file's size in memory.
import error
import server/http { Request, Response }
import server/slots

// A file of this size can already have as many boxes as are allowed, so a larger one counts the
// same.
const full_file = 8 << 20

// Four full files run at once, which leaves some room for small ones to go past them.
const max_running_bytes = 4 * full_file + full_file / 2

// This leaves a minute of the route's time limit for the work.
const max_wait = 4m

// The turn lasts until the result is saved, since that's large too.
pub fn compute_and_save<R: Copy + Owned>(
  request: Request,
  file_size: Size,
  compute: pure fn() -> R fails error.Error,
  save: fn(R) -> Response fails error.Error,
) -> Response {
  in_turn(file_size, () => save(request.compute(compute)))
}

fn in_turn<R: Owned>(file_size: Size, work: fn() -> R fails error.Error) -> R {
  slots.run_when_free_by_size(
    "uploads",
    min(file_size, full_file),
    max_running_bytes,
    max_wait,
    max_per_tenant: full_file,
    work,
  ) else fail error.unavailable("too many uploads are waiting", code: "busy")
}
