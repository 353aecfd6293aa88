test "scenes are numbered by name, whichever are public" {
  catalog = Catalog(["c", "a"], ["d", "b"], ["tea", "milk"])
  expect catalog.scenes == ["a", "b", "c", "d"] and catalog.labels == ["milk", "tea"]
  expect catalog.public_scenes == Set.of([u16(0), u16(2)])
  expect number_of(catalog.scenes, "d") == 3
  expect number_of(catalog.scenes, each("", "A", "bb", "e")) is none
}

test "a list can't be empty, and a name can't be listed twice" {
  expect Catalog([], ["b"], ["milk"]) fails error.Error { status: 400, .. }
  expect Catalog(["a"], [], ["milk"]) fails error.Error { status: 400, .. }
  expect Catalog(["a"], ["b"], []) fails error.Error { status: 400, .. }
  expect Catalog(["a"], ["b", "a"], ["milk"]) fails error.Error { status: 400, .. }
  expect Catalog(["a"], ["b"], ["milk", "milk"]) fails error.Error { status: 400, .. }
}

test "there can be 20,000 scenes, and no more" {
  var names = List<Name>()
  for n in 1..20_000 { names.push("scene {n}") }
  expect Catalog(["a"], names, ["milk"]).scenes.size == 20_000
  expect Catalog(["a", "b"], names, ["milk"]) fails error.Error { status: 400, .. }
}
