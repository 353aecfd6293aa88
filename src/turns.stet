// Uploads take turns to be read and scored, since that needs many times a file's size in memory.
// So do reports and comparisons, in a line of their own, so that they never take an entry's turn.
import error
import server/http { Request, Response }
import server/slots

// How long a request may wait for its turn. It's also the whole server's `queue_timeout`, since in
// a rush a large file first waits for the memory to be read into. So when the server is full, a
// request to any route can wait this long.
pub const max_wait = 4m

const max_work = 60s

// The limits of the routes that take turns. A request that has waited for as long as it may still
// has the time for its work.
pub const report_options = http.Options { cpu: max_work, time_limit: max_wait + max_work }
pub const upload_options = http.Options { ..report_options, max_body: 64 << 20 }

// A file of this size can already have `uploads.max_lines` boxes, so a larger one counts the same.
const full_file = 8 << 20

// A smaller file counts as this size. Otherwise hundreds would get a turn together, and
// `request.compute` would refuse most of them instead of making them wait.
const small_file = 1 << 20

// Four full files run at once, which leaves some room for small ones to go past them.
const max_running_bytes = 4 * full_file + full_file / 2

const max_running_reports = 2

// Even a report that's only waiting holds one of the server's places, which entries need too. So
// the line has an end, and no one caller can fill it.
const places_in_line = slots.Limit { name: "explanations in line", max_per_key: 256 }
const places_per_caller = slots.Limit { name: "a caller's explanations", max_per_key: 32 }

// The turn lasts until the result is saved, since that's large too.
pub fn compute_and_save<R: Copy + Owned>(
  request: Request,
  file_size: Size,
  compute: pure fn() -> R fails error.Error,
  save: fn(R) -> Response fails error.Error,
) -> Response {
  in_upload_line(file_size, () => save(request.compute(compute)))
}

fn in_upload_line<R: Owned>(file_size: Size, work: fn() -> R fails error.Error) -> R {
  slots.run_when_free_by_size(
    "uploads",
    file_size.clamp(small_file, full_file),
    max_running_bytes,
    max_wait,
    max_per_tenant: full_file,
    work,
  ) else fail too_many_uploads()
}

// Runs a report or a comparison when its turn comes. `work` has to load the entries itself, so that
// none is held while it waits.
pub fn in_report_line<R: Owned>(caller_id: Str, work: fn() -> R fails error.Error) -> R {
  slots.try_run(places_per_caller, caller_id, () => {
    slots.try_run(places_in_line, "all", () => {
      slots.run_when_free(
        "explanations",
        () => max_running_reports,
        max_wait,
        max_per_tenant: 1,
        work,
      ) else fail too_many_reports()
    }) else fail too_many_reports()
  }) else fail too_many_reports()
}

fn too_many_uploads() -> error.Error {
  error.unavailable("too many uploads are waiting", code: "busy")
}

fn too_many_reports() -> error.Error {
  error.unavailable("too many reports and comparisons are waiting", code: "busy")
}
