// Finds the different works that look the same. This knows nothing of how the text was made, so it
// catches whatever a style's ways of telling works apart have missed.

// One way that the work with this key appears to a reader.
pub data Sighting { key: Text, look: Text }

// Returns the keys of the works that share each look, for the looks that are shared.
pub fn find(sightings: [Sighting]) -> Map<Text, Set<Text>> {
  // Two different works never share a look without being reported together.
  claim every a in sightings {
    every b in sightings {
      if a.look == b.look and a.key != b.key {
        result.has(a.look) and result[a.look].has(a.key) and result[a.look].has(b.key)
      }
    }
  }

  // Nothing else is reported.
  claim every look, keys in result {
    keys.size > 1 and every key in keys { sightings.has(Sighting { key, look }) }
  }

  var keys_by_look = Map<Text, Set<Text>>()
  for at, sighting in sightings {
    invariant every seen in sightings[..at] {
      keys_by_look.has(seen.look) and keys_by_look[seen.look].has(seen.key)
    }

    invariant every look, keys in keys_by_look {
      every key in keys { sightings[..at].has(Sighting { key, look }) }
    }

    keys_by_look.get_or_insert(sighting.look, Set()).add(sighting.key)
  }

  keys_by_look.retain((_, keys) => keys.size > 1)
  keys_by_look
}

test "a look is a clash only if different works have it" {
  sightings = [("a", "x"), ("b", "y"), ("a", "x"), ("c", "y"), ("a", "y")].map(
    ((key, look)) => Sighting { key, look }
  )
  expect find(sightings) == Map.of_pairs([("y", Set.of(["a", "b", "c"]))])
}
