import ./logs { Log, replay }
import ./search { Search }

fn search_using(rules: [Str]) -> Search {
  var log = Log.new()
  for rule in rules { log.use(rule, ["a"], []) }
  replay(log.text)
}

test "a loop is only the same if its rules are exactly the other's partners" {
  partners = Partners.of(search_using(["A", "B"]), search_using(["B", "A", "C"]))
  before: Costs = Map.of_pairs([([0], 3), ([0, 1], 4)])
  after: Costs = Map.of_pairs([([1, 2], 5), ([0], 6), ([0, 1], 7)])
  expect line_up(before, after, partners)
      .map(each => (each.before.cost, each.after.cost, each.status()))
    == [(0, 5, :new), (0, 6, :new), (4, 7, :old), (3, 0, :gone)]
}

test "a loop is worse once its cost has doubled" {
  (cost, status) = each((1, Status.old), (9, :old), (10, :worse), (11, :worse))
  expect Change { before: Side { rules: [0], cost: 5 }, after: Side { rules: [0], cost } }.status()
    == status
}
