fn coin(name: Str, guard: Text? = none) -> Test { Test { name, cost: 1.0, chance: 0.5, guard } }

test "a chain starts at the outermost guard, wherever that was declared" {
  catalog = Catalog([coin("body", "header"), coin("open"), coin("header", "open")])
  expect catalog.chain_to("open") == Chain { next: 1 }
  expect catalog.chain_to("body") == Chain { next: 1, waiting: [0, 2] }
}

test "each name has to mean one test" {
  expect Catalog([coin("a"), coin("a")]) fails :duplicate_test("a")
  expect Catalog([coin("a", "b")]) fails :unknown_test("b")
  expect Catalog([coin("a")]).chain_to("b") fails :unknown_test("b")
}

test "guards can't go round in a circle" {
  expect Catalog([coin("a", "a")]) fails :guard_cycle("a")
  expect Catalog([coin("a", "b"), coin("b", "c"), coin("c", "b")]) fails :guard_cycle("a")
}

test "a cost has to be a finite number that isn't negative" {
  cost = each(-0.1, F64.infinity(), 0.0 / 0.0)
  expect Catalog([Test { ..coin("a"), cost }]) fails :bad_cost("a")
}

test "a chance has to be from 0 to 1" {
  chance = each(-0.1, 1.1, 0.0 / 0.0)
  expect Catalog([Test { ..coin("a"), chance }]) fails :bad_chance("a")
}

test "a test may be free, and its result may be certain" {
  expect Catalog([Test { name: "a", cost: 0.0, chance: each(0.0, 1.0) }]) succeeds
}

test "the costs have to add up to a finite number" {
  cost = F64.max_value()
  expect Catalog([Test { ..coin("a"), cost }, Test { ..coin("b"), cost }]) fails :costs_overflow
}
