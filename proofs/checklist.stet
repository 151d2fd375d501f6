// Why a plan still works with fewer errands.

part of checklist

proof fn fewer_are_allowed(
  town: Town,
  longer: Checklist,
  whole: Checklist,
  shorter: Checklist,
  plan: Plan,
) {
  require longer.is_for(town),
    longer.allows(town, plan),
    whole.is_whole(town),
    shorter.trip == whole.trip
  require plans.is_part_of(shorter.trip, longer.trip), shorter.errand_of.size == town.services.size
  require every index in 0..town.services.size {
    longer.errand_of[index] is none or shorter.errand_of[index] == whole.errand_of[index]
  }

  claim any other: Plan { shorter.allows(town, other) and other.ends == plan.ends }

  plans.fewer_end_as_early(town, longer.trip, shorter.trip, plan)
}
