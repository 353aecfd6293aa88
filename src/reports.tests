import ./contest { Vendor }
import ./state { state_in }

test "until every finalist has a score, even one who has theirs gets no report or comparison" {
  var closed = state_in(:closed)
  for name in ["ann", "bo"] { closed.vendors.put(("c", name), Vendor { name, chosen: 1 }) }
  closed.final_scores.insert(("c", "ann"), 0.5)
  account: Text? = each("ann", "bo", none)
  expect report(closed, "c", account, ReportOptions { overlap: none }) fails error.Error {
    status: 409,
    code: "scoring",
    ..,
  }

  expect comparison(closed, "c", "ann", account, none) fails error.Error {
    status: 409,
    code: "scoring",
    ..,
  }
}
