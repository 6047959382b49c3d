// Children who have something in common, such as a handover, share one line of a summary.

// Names that have the same key are gathered in order, and so are the keys.
pub fn gather<K: Key + Copy>(named: [(K, Text)]) -> List<(K, List<Text>)> {
  claim every group in result {
    not group.1.is_empty() and every name in group.1 {
      any it in named { it.0 == group.0 and it.1 == name }
    }
  }

  claim every it in named {
    any group in result { group.0 == it.0 and group.1.has(it.1) }
  }

  var groups = Map<K, List<Text>>()
  for at, (key, name) in named {
    invariant every shared, names in groups {
      not names.is_empty() and every one in names {
        any it in named { it.0 == shared and it.1 == one }
      }
    }

    invariant every it in named[..at] { groups.get(it.0) is some(names) and names.has(it.1) }

    groups.get_or_insert(key, []).push(name)
  }

  groups.map((key, names) => (key, names))
}

expect gather([(2, "Mia"), (1, "Leo"), (2, "Ada")]) == [(2, ["Mia", "Ada"]), (1, ["Leo"])]
