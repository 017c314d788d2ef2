test "a retreat discards the branches that it leaves, and later uses go to the one above" {
  var branches = Branches.new()
  branches.charge_use()
  for level in 1..=3 {
    branches.open(level, 10 * level)
    branches.charge_use()
  }

  branches.retreat(2, 40)
  branches.charge_use()
  branches.open(2, 50)
  branches.charge_use()

  expect branches.charges == [0, 1, 2, 3, 1, 4]
  expect branches.all.map(branch => branch.parent) == [none, 0, 1, 2, 1]
  expect branches.all.map(branch => branch.discarded_at) == [none, none, 40, 40, none]
  expect branches.subtree_uses() == [6, 5, 2, 1, 1]
}
