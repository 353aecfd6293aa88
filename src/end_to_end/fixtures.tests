// The contests and entries that tests on more than one subject use.
import json { Json }

// The body of POST /contests. A setting that's none is left out, and so gets its default.
pub data Terms is Json {
  title: Text,
  public_scenes: List<Text>,
  private_scenes: List<Text>,
  labels: List<Text>,
  min_overlap: F64? = none,
  step: F64? = none,
}

pub const answers_header = "scene,label,left,top,right,bottom\n"
pub const entry_header = "scene,label,left,top,right,bottom,confidence\n"

// The contest that a test gets unless it asks for another.
pub const bin_terms = Terms {
  title: "Bins",
  public_scenes: ["bin-2"],
  private_scenes: ["bin-3", "bin-1"],
  labels: ["tea", "milk"],
}

// The public scene has four cartons of milk in a row, and each private scene has one tea.
pub const bin_answers = """
  scene,label,left,top,right,bottom
  bin-2,milk,0,0,10,10
  bin-2,milk,10,0,20,10
  bin-2,milk,20,0,30,10
  bin-2,milk,30,0,40,10
  bin-1,tea,0,0,10,10
  bin-3,tea,0,0,10,10
  """

// An entry that finds this many of those four public items, and of the two private ones.
pub fn finding(public: Int, private: Int) -> Text {
  lines = bin_answers.lines()
  found = lines[1..1 + public] + lines[5..5 + private]
  entry_header + found.map(line => "{line},0.9\n").join("")
}

// The smallest contest that there can be.
pub const milk_terms = Terms {
  title: "Milk",
  public_scenes: ["p"],
  private_scenes: ["a"],
  labels: ["milk"],
}

// It serves as the answers too, since their file may have other columns.
pub const milk_entry = """
  scene,label,left,top,right,bottom,confidence
  p,milk,0,0,10,10,0.9
  a,milk,0,0,10,10,0.9
  """
