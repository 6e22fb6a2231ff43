const estimate = Estimate { gain: 3ms, loss: 1ms, cost: 1ms }

fn cache_and_sort() -> Ledger {
  var ledger = Ledger.new(100)
  ledger.add("cache", 60, 20)
  ledger.add("sort", 30, 0)
  ledger
}

fn Ledger.sizes(self) -> (Int, Int, Int) {
  (@accounts["cache"].pages, @accounts["sort"].pages, @unassigned.pages)
}

test "pages move as they're confirmed, and a repeated or overtaken confirmation moves none" {
  var ledger = cache_and_sort()
  id = ledger.open("cache", "sort", 30, estimate).id
  expect ledger.sizes() == (60, 30, 10) and ledger.accounts["cache"].spare() == 10

  expect ledger.confirm(id, 12) == 12
  expect ledger.confirm(id, 12) == 0 and ledger.confirm(id, 5) == 0
  expect ledger.sizes() == (48, 42, 10) and ledger.accounts["cache"].spare() == 10

  expect ledger.confirm(id, 30) == 18
  expect ledger.confirm(id, 30) fails :not_open
  expect ledger.sizes() == (30, 60, 10) and ledger.transfers.is_empty()
}

test "a donor can't confirm more than it was asked for, or less than nothing" {
  var ledger = cache_and_sort()
  id = ledger.open("cache", "sort", 30, estimate).id
  expect ledger.confirm(id, 31) fails :more_than_asked
  expect ledger.confirm(id, -1) fails :negative_pages(-1)
  expect ledger.sizes() == (60, 30, 10)
}

test "the donor keeps the rest of a closed transfer, and a late confirmation is refused" {
  var ledger = cache_and_sort()
  id = ledger.open("cache", "sort", 30, estimate).id
  _ = ledger.confirm(id, 10)
  expect ledger.close(id).released == 10

  _ = ledger.open("cache", "sort", 30, estimate)
  expect ledger.confirm(id, 30) fails :not_open
  expect ledger.close(id) fails :not_open
  expect ledger.sizes() == (50, 40, 10)
}

test "unassigned pages that were offered to one consumer can't go to a new one" {
  var ledger = cache_and_sort()
  id = ledger.open(none, "sort", 8, estimate).id
  expect ledger.add("pool", 3, 0) fails :too_few_unassigned
  ledger.add("pool", 2, 0)
  expect ledger.confirm(id, 8) == 8 and ledger.sizes() == (60, 38, 0)
}

test "neither side of an open transfer can be removed" {
  var ledger = cache_and_sort()
  id = ledger.open("cache", "sort", 1, estimate).id
  expect ledger.remove("cache") fails :has_open_transfer("cache")
  expect ledger.remove("sort") fails :has_open_transfer("sort")
  _ = ledger.close(id)
  ledger.remove("sort")
  expect ledger.unassigned.pages == 40
}
