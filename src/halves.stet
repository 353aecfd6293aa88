// Splits a contest's answers into those of the public scenes and those of the private ones.
import ./catalog { Catalog }
import ./matching { Answers, Item, SceneNumber }

// What one line of the answers says.
pub data Listed { scene: SceneNumber, item: Item }

// Only this module can make one, so no other can swap the halves or mix them.
pub type Halves {
  pub readonly public_scenes: Set<SceneNumber>,
  pub readonly public: Frozen<Answers>,
  pub readonly private: Frozen<Answers>,
}
  claim every scene, _ in @public.scenes { @public_scenes.has(scene) }
  claim every scene, _ in @private.scenes { not @public_scenes.has(scene) }

pub fn split(listed: [Listed], catalog: Catalog) -> Halves {
  claim identical(result.public_scenes, catalog.public_scenes)

  // Each half has the items that were listed in its own scenes, and no others.
  claim every it: Listed {
    holds(result.public, it) == (listed.has(it) and catalog.public_scenes.has(it.scene))
  }

  claim every it: Listed {
    holds(result.private, it) == (listed.has(it) and not catalog.public_scenes.has(it.scene))
  }

  public = catalog.public_scenes
  Halves {
    public_scenes: public,
    public: group(listed.filter(it => public.has(it.scene)), scenes_of(catalog, is_public: true)),
    private: group(
      listed.filter(it => not public.has(it.scene)),
      scenes_of(catalog, is_public: false),
    ),
  }
}

// Answers that agree on the public scenes have the same public half, whatever else they list.
pub proof fn private_items_are_kept_out(listed: [Listed], other: [Listed], catalog: Catalog) {
  require listed.filter(it => catalog.public_scenes.has(it.scene))
    == other.filter(it => catalog.public_scenes.has(it.scene))
  claim if split(listed, catalog) returns a and split(other, catalog) returns b {
    identical(a.public, b.public)
  }
}

spec fn holds(answers: Answers, it: Listed) -> Bool {
  answers.scenes.get(it.scene) is some(items) and items.has(it.item)
}

fn scenes_of(catalog: Catalog, is_public: Bool) -> List<SceneNumber> {
  claim every scene in result { catalog.public_scenes.has(scene) == is_public }

  List
    .filled_by(catalog.scenes.size, number => u16(number))
    .filter(scene => catalog.public_scenes.has(scene) == is_public)
}

// Each scene's items are sorted, so the order of the answers' lines can't affect a score either.
fn group(listed: [Listed], scenes: [SceneNumber]) -> Frozen<Answers> {
  claim every scene: SceneNumber { result.scenes.has(scene) == scenes.has(scene) }
  claim every it: Listed { holds(result, it) == listed.has(it) }

  var answers = Answers { scenes: Map.of(scenes, scene => (scene, List<Item>())) }
  for at, it in listed {
    invariant every scene: SceneNumber { answers.scenes.has(scene) == scenes.has(scene) }
    invariant every other: Listed { holds(answers, other) == listed[..at].has(other) }

    answers.scenes[it.scene].push(it.item)
  }

  for scene in scenes {
    invariant every number: SceneNumber { answers.scenes.has(number) == scenes.has(number) }
    invariant every other: Listed { holds(answers, other) == listed.has(other) }

    answers.scenes[scene].sort()
  }

  Frozen.of(answers)
}
