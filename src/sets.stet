// Sets that number their keys, in the order that they were first added.

// Adds the key, unless the set has it already, and returns its position.
pub fn intern<K: Key + Copy>(edit set: Set<K>, take key: K) -> Size {
  claim (old set).keys().is_prefix_of(set.keys()) and set.keys().get(result) == old key

  if set.position(key) is some(known) { return known }

  set.put(key)
  set.size - 1
}
