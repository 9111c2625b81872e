// Subtracts one list from another, counting repeats.

// Returns the items that are left when each of `keys` has canceled the first that has that key.
pub fn unmatched<T: Copy + Equal, K: Key + Copy>(
  items: [T],
  keys: [K],
  key_of: pure fn(T) -> K,
) -> List<T> {
  claim every key: K {
    result.count(item => key_of(item) == key)
      == max(items.count(item => key_of(item) == key) - keys.count(each => each == key), 0)
  }

  claim every item in result { items.has(item) }

  // If as many items went as there are keys, then each key canceled one.
  claim if result.size == items.size - keys.size {
    every key: K {
      keys.count(each => each == key) <= items.count(item => key_of(item) == key)
    }
  }

  var unused = Map<K, Int>()
  for at, key in keys {
    invariant every other: K {
      (unused.get(other) else 0) == keys[..at].count(each => each == other)
    }

    invariant unused.values().sum() == at
    invariant every _, count in unused { count >= 0 }

    unused[key] = (unused.get(key) else 0) + 1
  }

  var left = List<T>()
  for at, item in items {
    invariant every other: K {
      surplus = items[..at].count(each => key_of(each) == other) - keys.count(each => each == other)
      (unused.get(other) else 0) == max(-surplus, 0)
        and left.count(each => key_of(each) == other) == max(surplus, 0)
    }

    invariant unused.values().sum() == keys.size - at + left.size
    invariant every _, count in unused { count >= 0 }

    key = key_of(item)
    count = unused.get(key) else 0
    if count > 0 { unused[key] = count - 1 } else { left.push(item) }
  }

  left
}

test "each key cancels one item, the earliest" {
  expect unmatched([11, 12, 21, 13], [1, 1, 3], number => number / 10) == [21, 13]
}
