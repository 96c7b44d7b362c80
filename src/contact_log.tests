test "a place under the cap comes free twelve months later, and not in January" {
  var log = ContactLog.new(2)
  expect log.request(:appeal, 10) == :sent
  expect log.request(:appeal, 11) == :sent
  expect log.request(:appeal, 12) == :over_cap
  expect log.request(:appeal, 21) == :over_cap
  expect log.request(:appeal, 22) == :sent
  expect log.request(:appeal, 22) == :over_cap
  expect log.months == [10, 11, 22]
}

test "a cap of 0 allows nothing" {
  var log = ContactLog.new(0)
  expect log.request(:appeal, each(0, 119)) == :over_cap
}

test "an opt-out lasts for good" {
  var log = ContactLog.new(5)
  log.opt_out()
  expect log.request(:appeal, each(0, 12, 119)) == :opted_out
  expect log.months.is_empty()
}

test "the cap holds for contacts in any order" (requests: List<Month>) {
  cap = each(1, 3)
  var log = ContactLog.new(cap)
  for month in requests { _ = log.request(:appeal, month) }
  for start in 0..month_count {
    expect log.months.count(month => start <= month < start + 12) <= cap
  }
}
