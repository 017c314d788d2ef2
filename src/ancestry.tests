import ./logs { Log, replay }

test "each lineage follows its own trigger" {
  var log = Log.new()
  log.use("A", [], ["own"])
  log.use("B", ["a"], ["b", "f f large"])
  log.use("C", ["b"], ["deep"])
  log.use("A", ["f f f f given", "own", "deep", "f f large"], [])

  found = replay(log.text)
  expect chain(Lineage.longest.links(found), 3, 9) == [1, 2, 3]
  expect chain(Lineage.longest.links(found), 3, 2) == [2, 3]
  expect chain(Lineage.own_rule.links(found), 3, 9) == [0, 3]
  expect chain(Lineage.largest.links(found), 3, 9) == [1, 3]
}

test "the growing lineage looks a limited way back for a use's last round" {
  detour = each(max_lookback - 1, max_lookback)
  var log = Log.new()
  log.use("A", ["f a", "count 0"], ["f g a"])
  for n in 0..detour { log.use("B", ["count {n}"], ["count {n + 1}"]) }
  log.use("A", ["f g a", "count {detour}"], [])

  last = Lineage.growing.links(replay(log.text))[detour + 1]
  expect last?.producer == if detour < max_lookback { 0 } else { detour }
}
