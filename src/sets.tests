test "a key keeps the position at which it was first added" (keys: List<u8>) {
  var set = Set<u8>(), firsts = List<u8>()
  for key in keys {
    firsts.push_unique(key)
    expect firsts.find(key) == intern(edit set, key)
  }

  expect set.keys() == firsts
}
