// How base costs add up.

part of timing

pub proof fn bases_are_within_the_total(checklist: Checklist, errands: ErrandSet) {
  claim 0 <= base_of(checklist, errands) <= checklist.base_costs.sum()
  claim if errands.is_empty() { base_of(checklist, errands) == 0 }
  claim if errands == ErrandSet.first(checklist.errand_count) {
    base_of(checklist, errands) == checklist.base_costs.sum()
  }

  spec all = range_list(0, checklist.errand_count)
  sum_le(
    all,
    errand => base_if_in(checklist, errands, errand),
    errand => Int(checklist.base_costs[errand]),
  )
}

pub proof fn one_base_less(checklist: Checklist, errands: ErrandSet, done: Errand) {
  require done < checklist.errand_count, errands.has(done)
  claim base_of(checklist, errands)
    == base_of(checklist, errands.without(done)) + checklist.base_costs[done]

  sum_differs_at(
    range_list(0, checklist.errand_count),
    done,
    errand => base_if_in(checklist, errands, errand),
    errand => base_if_in(checklist, errands.without(done), errand),
  )
}
