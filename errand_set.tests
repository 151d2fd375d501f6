test "a set can hold every errand of the longest list" {
  all = ErrandSet.first(max_errands)
  errand: Errand = each(0, 31, 32, 63)
  expect all.has(errand) and not all.without(errand).has(errand)
  expect all.without(errand).adding(errand) == all
  expect ErrandSet.first(0).is_empty() and not ErrandSet.empty().adding(errand).is_empty()
}
