test "a receipt from before there were warnings is repeated as it was" {
  first = `{"number":1,"moved_public_score":true,"public_score":0.250000}`
  retry = add_missing_labels(http.json(201, first).as_repeat(), ["tea"])
  expect retry.status == 201 and retry.is_repeat and retry.bytes()?.utf8() == first
}
