import ./logs { Log, replay }

test "each lineage follows its own trigger" {
  var log = Log.new()
  log.use("A", [], ["own"])
  log.use("B", ["a"], ["b", "f f large"])
  log.use("C", ["b"], ["deep"])
  log.use("A", ["f f f f given", "own", "deep", "f f large"], [])

  found = replay(log.text)
  expect chain(links(found, :longest), 3, 9) == [1, 2, 3]
  expect chain(links(found, :longest), 3, 2) == [2, 3]
  expect chain(links(found, :own_rule), 3, 9) == [0, 3]
  expect chain(links(found, :largest), 3, 9) == [1, 3]
}
