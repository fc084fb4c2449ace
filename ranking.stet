// Compares the bursts of many keys.

part of bursts

pub data Ranked<K: Owned> { key: K, burst: Burst }

// The outline at this position, in the map's order, wasn't made with the first one's scale.
pub data MixedScales { position: Size }

MixedScales is Shown {
  fn text(self) -> Text {
    "the outline at position {@position} wasn't made with the same scale as the first"
  }
}

// Returns all the keys' bursts at one level, strongest first. Those of equal strength are in the
// map's order, and then in time order. Strengths at different scales can't be compared, so it fails
// unless all the outlines have the same one.
pub fn rank<K: Key + Copy + Owned>(outlines: Map<K, Outline>, level: Size = 1) -> List<Ranked<K>>
    fails MixedScales {
  spec entries = outlines.entry_list()
  spec listed = entries.flat_map(each => {
    each.value.bursts
      .filter(burst => burst.level == level)
      .map(burst => Ranked { key: each.key, burst })
  })

  claim terminates

  // A ranking never mixes scales, and nothing else stops one.
  claim succeeds == every a in entries {
    every b in entries { a.value.scale == b.value.scale }
  }

  // A refusal names the first outline whose scale isn't the first one's.
  claim if fails MixedScales { position } {
    position < entries.size
      and entries[position].value.scale != entries[0].value.scale
      and every each in entries[..position] { each.value.scale == entries[0].value.scale }
  }

  claim if succeeds {
    every j in 0..result.size {
      every i in 0..j { result[i].burst.strength >= result[j].burst.strength }
    }
  }

  claim if succeeds { is_permutation(result, listed) }

  scales = outlines.map((_, outline) => outline.scale)
  if scales.find_where(scale => scale != scales[0]) is some(position) {
    fail MixedScales { position }
  }

  var ranking = List<Ranked<K>>()
  for key, outline in outlines {
    // It's spelled out so that an importer's release doesn't have to search for it.
    invariant every entry in ranking { entry.burst.strength > 0.0 }

    at_level = outline.bursts.filter(burst => burst.level == level)
    ranking.append(at_level.map(burst => Ranked { key, burst }))
  }

  // An importer's release has a long search without this step.
  prove identical(ranking, listed)
  strongest_first(ranking)
}

fn strongest_first<K: Owned>(take ranking: List<Ranked<K>>) -> List<Ranked<K>> {
  proved require every entry in ranking { entry.burst.strength > 0.0 }

  claim is_permutation(result, old ranking)
  claim every j in 0..result.size {
    every i in 0..j { result[i].burst.strength >= result[j].burst.strength }
  }

  ranking.sort_by(entry => -entry.burst.strength)

  // An importer's release doesn't find the order without this step.
  prove every entry in ranking { entry.burst.strength > 0.0 }
  ranking
}
