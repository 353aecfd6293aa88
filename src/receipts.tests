// A later version has to read what this one stores, so this spells out the bytes.
test "a receipt is stored without the labels' names, and a retry is sent with them" {
  stored = `{"number":2,"moved_public_score":false,"public_score":0.250000,"missing_label_count":1}`
  outcome = Outcome { number: 2, moved_public_score: false, public_score: 0.25 }
  expect to_store(outcome, 1).bytes()?.utf8() == stored

  retry = to_send(http.json(201, stored).as_repeat(), ["tea"])
  expect retry.status == 201 and retry.is_repeat
  expect retry.bytes()?.utf8() == stored.trim_suffix("}") + `,"missing_labels":["tea"]}`
}

test "a receipt from before there were warnings is repeated as it was" {
  first = `{"number":1,"moved_public_score":true,"public_score":0.250000}`
  retry = to_send(http.json(201, first).as_repeat(), ["tea"])
  expect retry.status == 201 and retry.is_repeat and retry.bytes()?.utf8() == first
}
