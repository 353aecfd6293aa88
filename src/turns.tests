import tasks

// One caller sends these files at once, and each takes 100 s. Returns when each ends, or its error.
fn endings(file_sizes: [Size]) -> List<Text> {
  start = Clock.monotonic()
  tasks.map(file_sizes, size => {
    _ = in_upload_line(size, () => Timer.sleep(100s)) catch e { return "error {e.status}" }
    "{(Clock.monotonic() - start).seconds()} s"
  })
}

test "one caller's large files run one at a time, and small ones together" {
  expect endings([64 << 20, 8 << 20]).sorted() == ["100 s", "200 s"]
  expect endings([1 << 20, 1 << 20, 0]) == ["100 s", "100 s", "100 s"]
}

test "even empty files take turns" {
  expect endings(List.filled(9, 0)).sorted() == List.filled(8, Text("100 s")) + ["200 s"]
}

test "a file that has waited for four minutes is refused" {
  expect endings(List.filled(4, 8 << 20)).sorted() == ["100 s", "200 s", "300 s", "error 503"]
}

// These callers each ask for a report at once. Returns how many are told that the server is busy.
fn busy_count(caller_ids: [Text], each_takes: Duration = 1ms) -> Int {
  refused = tasks.map(caller_ids, caller_id => {
    _ = in_report_line(caller_id, () => Timer.sleep(each_takes)) catch e {
      return e.status == 503 and e.code == "busy"
    }

    false
  })

  refused.count(it => it)
}

test "the line for reports has 256 places, and one caller can take only 32" {
  expect busy_count(List.filled_by(260, number => "vendor{number}")) == 4
  expect busy_count(List.filled(40, Text("ann")) + ["olga"]) == 8
}

test "a report that has waited for four minutes is refused" {
  expect busy_count(List.filled(4, Text("ann")), each_takes: 100s) == 1
}

test "a file doesn't wait for reports" {
  (_, ended) =
    tasks.all(() => busy_count(["ann", "bo"], each_takes: 200s), () => endings([8 << 20]))
  expect ended == ["100 s"]
}
