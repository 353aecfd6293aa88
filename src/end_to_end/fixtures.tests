// The contests and entries that tests on more than one subject use.

pub const terms = """
  \{"title":"Bins","public_scenes":["bin-2"],"private_scenes":["bin-3","bin-1"],
  "labels":["tea","milk"]}
  """

// The public scene has four cartons of milk in a row, and each private scene has one tea.
pub const answers = """
  scene,label,left,top,right,bottom
  bin-2,milk,0,0,10,10
  bin-2,milk,10,0,20,10
  bin-2,milk,20,0,30,10
  bin-2,milk,30,0,40,10
  bin-1,tea,0,0,10,10
  bin-3,tea,0,0,10,10
  """

// An entry that finds this many of the four public items, and of the two private ones.
pub fn finding(public: Int, private: Int) -> Text {
  lines = answers.lines()
  found = lines[1..1 + public] + lines[5..5 + private]
  "{lines[0]},confidence\n" + found.map(line => "{line},0.9\n").join("")
}

pub const milk_terms =
  `{"title":"Milk","public_scenes":["p"],"private_scenes":["a"],"labels":["milk"]}`

// It serves as the answers too.
pub const full_entry = """
  scene,label,left,top,right,bottom,confidence
  p,milk,0,0,10,10,0.9
  a,milk,0,0,10,10,0.9
  """
