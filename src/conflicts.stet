// Explains why there's no crop, by solving the job again for each set of requirements.
import ./requirements { Job, Requirement, RequirementSet, all_bits, can_be_met }
import ./solver { has_crop }

pub spec fn is_subset(part: RequirementSet, whole: RequirementSet) -> Bool {
  every requirement: Requirement {
    if part.has(requirement) { whole.has(requirement) }
  }
}

// Says that the set can't be met, but could be without any one of its members.
pub spec fn is_minimal_conflict(job: Job, set: RequirementSet) -> Bool {
  not can_be_met(job, set) and every requirement: Requirement {
    if set.has(requirement) { can_be_met(job, set.without(requirement)) }
  }
}

pub fn find(job: Job) -> List<RequirementSet> {
  claim terminates
  claim never panics except ["deep recursion"]
  claim every set: RequirementSet { result.has(set) == is_minimal_conflict(job, set) }

  // A requirement that was left out is never blamed.
  claim every conflict in result { job.gives_each(conflict) }

  // Nothing else is in the way: giving up a requirement from each conflict leaves a crop.
  claim every kept: RequirementSet {
    can_be_met(job, kept) or any conflict in result { is_subset(conflict, kept) }
  }

  var conflicts = List<RequirementSet>()
  for bits in 0..all_bits + 1 {
    invariant every set: RequirementSet {
      if set.bits < bits and is_minimal_conflict(job, set) { conflicts.has(set) }
    }

    set = RequirementSet { bits }
    if is_conflict(job, set) { conflicts.push(set) }
  }

  prove every kept: RequirementSet {
    if not can_be_met(job, kept) {
      any conflict in conflicts { is_subset(conflict, kept) }
    }
  } by {
    prove conflicts.has(conflict_in(job, kept))
  }

  conflicts
}

fn is_conflict(job: Job, set: RequirementSet) -> Bool {
  claim result == is_minimal_conflict(job, set)

  members = set.list()

  // These two steps just make the proof quick.
  prove every requirement: Requirement { members.has(requirement) == set.has(requirement) }
  prove every requirement: Requirement {
    if not job.gives(requirement) and can_be_met(job, set.without(requirement)) {
      can_be_met(job, set)
    }
  }

  members.all(member => job.gives(member))
    and not has_crop(job, set)
    and members.all(member => has_crop(job, set.without(member)))
}

// Takes requirements out of an impossible set, for as long as it stays impossible.
spec fn conflict_in(job: Job, set: RequirementSet) -> RequirementSet {
  require not can_be_met(job, set)
  claim is_minimal_conflict(job, result) and is_subset(result, set)
  decreases set.bits

  spare = Requirement.all.first_where(
    requirement => set.has(requirement) and not can_be_met(job, set.without(requirement))
  )
  if spare is some(requirement) { conflict_in(job, set.without(requirement)) } else { set }
}
