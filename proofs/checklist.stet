// How base costs add up, and why a plan still works with fewer errands.

part of checklist

pub proof fn bases_are_within_the_total(checklist: Checklist, errands: ErrandSet) {
  claim 0 <= checklist.base_of(errands) <= checklist.base_costs.sum()
  claim if errands.is_empty() { checklist.base_of(errands) == 0 }
  claim if errands == ErrandSet.first(checklist.errand_count) {
    checklist.base_of(errands) == checklist.base_costs.sum()
  }

  spec all = range_list(0, checklist.errand_count)
  sum_le(
    all,
    errand => checklist.base_if_in(errands, errand),
    errand => Int(checklist.base_costs[errand]),
  )
}

pub proof fn one_base_less(checklist: Checklist, errands: ErrandSet, done: Errand) {
  require done < checklist.errand_count, errands.has(done)
  claim checklist.base_of(errands)
    == checklist.base_of(errands.without(done)) + checklist.base_costs[done]

  sum_differs_at(
    range_list(0, checklist.errand_count),
    done,
    errand => checklist.base_if_in(errands, errand),
    errand => checklist.base_if_in(errands.without(done), errand),
  )
}

proof fn fewer_are_allowed(
  town: Town,
  longer: Checklist,
  whole: Checklist,
  shorter: Checklist,
  plan: Plan,
) {
  require longer.is_for(town),
    longer.allows(town, plan),
    whole.is_whole(town),
    shorter.trip == whole.trip
  require plans.is_part_of(shorter.trip, longer.trip), shorter.errand_of.size == town.services.size
  require every index in 0..town.services.size {
    longer.errand_of[index] is none or shorter.errand_of[index] == whole.errand_of[index]
  }

  claim any other: Plan { shorter.allows(town, other) and other.ends == plan.ends }

  plans.fewer_end_as_early(town, longer.trip, shorter.trip, plan)
}
