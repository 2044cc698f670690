// Decides from an order's records which workflow it belongs to.
import ./contradiction { Contradiction }
import ./crossing {
  Ambiguous, could_have_refunded, cross, has_no_reading, has_one_reading, takes_over,
}
import ./events { Confirmation, Counts }
import ./evidence { Evidence }
import ./history { crosses_with_all_named, has_all_named, repeats_nothing }
import ./mismatch { crosses_up_to_date, is_up_to_date }
import ./new_workflow { Order }
import ./notes { only_ordered_units_are_noted }
import ./old_workflow { Record }
import ./readings { find_contradiction, has_excess }

// Only a crossed order belongs to the new workflow. The others belong to the old module, which also
// keeps a crossed order's record up to date, so that the two can be compared.
pub type Standing =
  | unexamined
  | ambiguous(Ambiguous)
  | held(Text)  // Its records contradict themselves, for this reason.
  | crossed(Order)

// An order is held exactly when its record has no reading, or names more than any has. Otherwise it
// crosses exactly when it has just one.
pub spec fn is_earned(standing: Standing, record: Record, confirmed: [Confirmation]) -> Bool {
  if Evidence.of(record, confirmed) returns evidence {
    follows_from(standing, evidence)
  } else {
    standing is :held(_)
  }
}

spec fn follows_from(standing: Standing, evidence: Evidence) -> Bool {
  if has_excess(evidence) { return standing is :held(_) }
  match standing {
    :crossed(order) => has_one_reading(evidence) and takes_over(order, evidence, none)
    :ambiguous(_) => not has_one_reading(evidence) and not has_no_reading(evidence)
    :held(_) => has_no_reading(evidence)
    :unexamined => false
  }
}

// What has to hold of an order as it crosses, however it does. `paid_back` is the confirmed refund,
// if there is one.
pub spec fn crosses_safely(
  order: Order,
  record: Record,
  confirmed: [Confirmation],
  paid_back: Counts?,
) -> Bool {
  repeats_nothing(order, record, confirmed, paid_back)
    and has_all_named(order, record, confirmed)
    and is_up_to_date(order, record)
}

pub fn examine(record: Record, confirmed: [Confirmation]) -> Standing {
  claim is_earned(result, record, confirmed)
  claim if result is :crossed(order) { crosses_safely(order, record, confirmed, none) }

  evidence = Evidence.of(record, confirmed) catch problem { return :held(problem.reason()) }
  standing = judge_evidence(evidence)
  proof earned_crossing_is_safe(standing, record, confirmed, evidence)
  standing
}

pub fn judge_evidence(evidence: Evidence) -> Standing {
  claim follows_from(result, evidence)

  if find_contradiction(evidence) is some(problem) { return :held(problem.reason()) }
  order = cross(evidence) catch failure {
    return match failure {
      Ambiguous(readings) => :ambiguous(readings)
      Contradiction(_) => panic("evidence with no contradiction has a reading")
    }
  }

  :crossed(order)
}

pub proof fn earned_crossing_is_safe(
  standing: Standing,
  record: Record,
  confirmed: [Confirmation],
  evidence: Evidence,
) {
  require Evidence.of(record, confirmed) returns found and identical(found, evidence)
  require follows_from(standing, evidence)
  claim if standing is :crossed(order) { crosses_safely(order, record, confirmed, none) }

  if standing is :crossed(order) { takeover_is_safe(order, record, confirmed, evidence, none) }
}

pub proof fn takeover_is_safe(
  order: Order,
  record: Record,
  confirmed: [Confirmation],
  evidence: Evidence,
  paid_back: Counts?,
) {
  require Evidence.of(record, confirmed) returns found and identical(found, evidence)
  require takes_over(order, evidence, paid_back), not has_excess(evidence)
  require if paid_back is some(units) {
    could_have_refunded(evidence, units)
  } else {
    has_one_reading(evidence)
  }

  claim crosses_safely(order, record, confirmed, paid_back)

  only_ordered_units_are_noted(record.notes, confirmed, record.lines)
  crosses_with_all_named(order, record, confirmed, evidence, paid_back)
  crosses_up_to_date(order, record, confirmed, evidence, paid_back)
}
