// A contest's scenes and labels. The organizer lists them apart from the answers, so that checking
// an entry against them tells a vendor nothing about the answers.
import error
import ./matching { SceneNumber }

const max_names = 20_000

pub type Name = Text
  where 1 <= it.size <= 100 and it == it.trim(), "must be 1 to 100 bytes, with no space at an end",
    not it.has('\n'), "can't have a line break"  // No line of a file could name it.

// Both lists are sorted, so the order of the scenes doesn't show which are public.
pub data Catalog { scenes: List<Text>, labels: List<Text>, public_scenes: Set<SceneNumber> }

pub fn Catalog.new(public_scenes: [Name], private_scenes: [Name], labels: [Name]) -> Catalog {
  // A scene is public if, and only if, the organizer listed it as public.
  claim if succeeds {
    every number in result.public_scenes {
      number < result.scenes.size and any name in public_scenes { name == result.scenes[number] }
    }
  }

  claim if succeeds {
    every name in public_scenes {
      number_of(result.scenes, name) is some(number) and result.public_scenes.has(number)
    }
  }

  claim if succeeds { is_ascending(result.labels) }

  error.check(not public_scenes.is_empty(), "there has to be a public scene")
  error.check(not private_scenes.is_empty(), "there has to be a private scene")
  error.check(not labels.is_empty(), "there has to be a label")
  scenes = sorted_names(public_scenes + private_scenes, "scenes")

  var public = Set<SceneNumber>()
  for name in public_scenes {
    public.add(number_of(scenes, name) else panic("it was just listed"))
  }

  Catalog { scenes, labels: sorted_names(labels, "labels"), public_scenes: public }
}

fn sorted_names(names: [Name], kind: Literal) -> List<Text> {
  error.check(names.size <= max_names, "there can be at most {max_names} {kind}")
  var distinct = names.map(name => Text(name)).sorted()
  distinct.dedup()
  error.check(distinct.size == names.size, "one of the {kind} is listed twice")
  distinct
}

// They're in byte order, and none is there twice.
pub spec fn is_ascending(names: [Text]) -> Bool {
  every later in 0..names.size {
    every earlier in 0..later { names[earlier] < names[later] }
  }
}

// Returns a name's position among a catalog's scenes or labels.
pub fn number_of(names: [Text], name: Str) -> u16? {
  claim if result is some(number) { names.get(number) == name }

  at = names.partition_point(listed => listed < name)
  if names.get(at) == name { u16(at) } else { none }
}
