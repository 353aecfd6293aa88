import tasks

// One caller sends these files at once, and each takes 100 s. Returns when each ends, or its error.
fn endings(file_sizes: [Size]) -> List<Text> {
  start = Clock.monotonic()
  tasks.map(file_sizes, size => {
    _ = in_turn(size, () => Timer.sleep(100s)) catch e { return "error {e.status}" }
    "{(Clock.monotonic() - start).seconds()} s"
  })
}

test "one caller's large files run one at a time, and small ones together" {
  expect endings([64 << 20, 8 << 20]).sorted() == ["100 s", "200 s"]
  expect endings([1 << 20, 1 << 20, 0]) == ["100 s", "100 s", "100 s"]
}

test "a file that has waited for four minutes is refused" {
  expect endings(List.filled(4, 8 << 20)).sorted() == ["100 s", "200 s", "300 s", "error 503"]
}
