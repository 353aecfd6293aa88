import ./boxes { Rect }
import ./contest { Vendor }
import ./halves { Listed }
import ./matching { Item }
import ./state { state_in }

test "until every finalist has a score, even one who has theirs gets no report or comparison" {
  var closed = state_in(:closed)
  for name in ["ann", "bo"] { closed.vendors.put(("c", name), Vendor { name, chosen: 1 }) }
  closed.final_scores.insert(("c", "ann"), 0.5)
  account_id: Text? = each("ann", "bo", none)
  expect report(closed, "c", account_id, ReportOptions { overlap: none }) fails error.Error {
    status: 409,
    code: "scoring",
    ..,
  }

  expect comparison(closed, "c", "ann", account_id, none) fails error.Error {
    status: 409,
    code: "scoring",
    ..,
  }
}

test "at the contest's own overlap, a report has the saved score, even if scoring now differs" {
  box = Rect { left: 0, top: 0, right: 10, bottom: 10 }
  item = Listed { scene: 1, item: Item { label: 0, box } }
  entry: List<Prediction> = [Prediction { confidence: 1, scene: 1, label: 0, box }]
  var closed = state_in(:closed)
  closed.set_answers("c", halves.split([item], closed.catalog("c")))
  closed.predictions.insert(("c", "ann", 1), Frozen.of(entry))
  closed.vendors.put(("c", "ann"), Vendor { name: "ann", chosen: 1 })
  closed.final_scores.insert(("c", "ann"), 0.007812)
  overlaps: List<MinOverlap?> = [none, 0.5, 0.49, 0.51]
  expect overlaps.map(overlap => report(closed, "c", "ann", ReportOptions { overlap }).score)
    == [0.007812, 0.007812, 1, 1]
}
