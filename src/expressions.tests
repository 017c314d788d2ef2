import ./terms { Terms }

fn with_one_expression() -> Expressions {
  var terms = Terms.new(), expressions = Expressions.new()
  expressions.declare("#1", terms.intern("a", []))
  expressions
}

test "an identifier that's declared again has no ancestry, even if it reads the same" {
  var expressions = with_one_expression(), branches = Branches.new()
  branches.charge_use()
  expressions.introduce(0, :rule(0), branches)
  expressions.declare("#1", expressions.all[0].term)

  expect expressions.find("#1") == 1 and expressions.producer(1, branches) is none
  expect expressions.producer(0, branches) == 0
}

test "an expression that outlives a retreat loses its producer, and can get another" {
  var expressions = with_one_expression(), branches = Branches.new()
  branches.open(1, 2)
  branches.charge_use()
  expressions.introduce(0, :rule(0), branches)
  expect expressions.producer(0, branches) == 0

  branches.retreat(1, 3)
  expect expressions.producer(0, branches) is none

  branches.charge_use()
  expressions.introduce(0, :rule(1), branches)
  expect expressions.producer(0, branches) == 1
}

fn producer_after(first: Origin, second: Origin) -> UseId? {
  var expressions = with_one_expression(), branches = Branches.new()
  for _ in 0..2 { branches.charge_use() }
  for origin in [first, second] { expressions.introduce(0, origin, branches) }
  expressions.producer(0, branches)
}

expect producer_after(:rule(0), :rule(1)) == 0
expect producer_after(:rule(0), :theory(1)) == 0
expect producer_after(:theory(0), :theory(1)) == 0
expect producer_after(:theory(0), :rule(1)) == 1
expect producer_after(:theory(0), :given(0)) is none
expect producer_after(:given(0), :rule(1)) is none
