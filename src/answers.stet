// Judges a person's answer to one of an order's questions. Each function fails with an Objection if
// the answer is to be refused.
import ./confirmed { answer_is_borne_out, bears_out }
import ./contradiction { Contradiction }
import ./covered { Covered, included_units_are_not_owed, may_include, owes_nothing_covered }
import ./crossing { could_have_refunded, cross_with_refund, has_no_reading, takes_over }
import ./events { Confirmation, Counts, Name }
import ./evidence { Evidence }
import ./new_workflow { Order }
import ./notes { confirming_loses_no_unit, units_in_listed_parcels, refund_names_no_unit }
import ./objections { Objection }
import ./old_workflow { Record }
import ./questions { Question, is_in_question, questions_about }
import ./readings { find_contradiction, fullest_reading, has_excess, is_in_doubt, readings_differ }
import ./standing {
  Standing, crosses_safely, earned_crossing_is_safe, is_earned, judge_evidence, takeover_is_safe,
}

// Whether it answers one of the record's questions, and leaves a reading.
pub spec fn is_good_answer(
  record: Record,
  confirmed: [Confirmation],
  own_refund: Covered?,
  answer: Confirmation,
) -> Bool {
  match answer {
    :shipment(_) | :take_back(_) => is_good_parcel_answer(record, confirmed, answer)
    :refund(units) => is_good_refund_answer(record, confirmed, own_refund, units)
  }
}

spec fn is_open(evidence: Evidence, question: Question) -> Bool {
  not has_excess(evidence) and is_in_question(evidence, question)
}

fn evidence_for(question: Question, record: Record, confirmed: [Confirmation]) -> Evidence {
  claim succeeds == (Evidence.of(record, confirmed) returns found and is_open(found, question))
  claim if succeeds {
    Evidence.of(record, confirmed) returns found and identical(found, result)
  }

  evidence = Evidence.of(record, confirmed) catch Contradiction(_) { fail Objection.held }
  if find_contradiction(evidence) is not none { fail Objection.held }
  if not questions_about(evidence).has(question) { fail Objection.not_in_question }
  evidence
}

spec fn is_good_parcel_answer(
  record: Record,
  confirmed: [Confirmation],
  answer: Confirmation,
) -> Bool {
  Evidence.of(record, confirmed) returns evidence
    and is_open(evidence, Question.answered_by(answer))
    and Evidence.of(record, confirmed + [answer]) returns narrowed
    and not has_no_reading(narrowed)
}

// Returns where the order stands once the parcel is confirmed.
pub fn judge_parcel_answer(
  record: Record,
  confirmed: [Confirmation],
  answer: Confirmation,
) -> Standing {
  proved require answer is not :refund(_)
  claim succeeds == is_good_parcel_answer(record, confirmed, answer)
  claim if succeeds { is_earned(result, record, confirmed + [answer]) }
  claim if succeeds and result is :crossed(order) {
    crosses_safely(order, record, confirmed + [answer], none)
  }

  claim if succeeds {
    every was_saved: Bool {
      if bears_out(record, confirmed, was_saved) { bears_out(record, confirmed + [answer], true) }
    }
  }

  claim if succeeds { loses_no_unit(record, confirmed, answer) }

  _ = evidence_for(Question.answered_by(answer), record, confirmed)
  proof confirming_loses_no_unit(record.notes, confirmed, answer, record.lines)

  // The answer only has to leave a reading. It's accepted even if the order is then held.
  narrowed = Evidence.of(record, confirmed + [answer]) catch _ { fail Objection.no_reading }
  prove is_good_parcel_answer(record, confirmed, answer) == not has_no_reading(narrowed)
  _ = fullest_reading(narrowed) catch _ { fail Objection.no_reading }
  standing = judge_evidence(narrowed)
  proof earned_crossing_is_safe(standing, record, confirmed + [answer], narrowed)
  proof answer_is_borne_out(
    record,
    confirmed,
    answer,
    if answer is :shipment(_) { :sent } else { :back },
  )
  standing
}

spec fn is_good_refund_answer(
  record: Record,
  confirmed: [Confirmation],
  own_refund: Covered?,
  units: Counts,
) -> Bool {
  Evidence.of(record, confirmed) returns evidence
    and is_open(evidence, :refund)
    and not readings_differ(evidence, :sent)
    and not readings_differ(evidence, :back)
    and could_have_refunded(evidence, units)
    and if own_refund is some(covered) { may_include(units, covered, record, confirmed, evidence) }
}

// Returns the order as it crosses, with just these units refunded.
pub fn judge_refund_answer(
  record: Record,
  confirmed: [Confirmation],
  own_refund: Covered?,
  units: Counts,
) -> Order {
  claim succeeds == is_good_refund_answer(record, confirmed, own_refund, units)
  claim if succeeds {
    Evidence.of(record, confirmed) returns evidence
      and takes_over(result, evidence, units)
      and crosses_safely(result, record, confirmed + [:refund(units)], units)
      and loses_no_unit(record, confirmed, :refund(units))
  }

  claim if succeeds and own_refund is some(covered) {
    owes_nothing_covered(result, covered, record, confirmed)
  }

  evidence = evidence_for(:refund, record, confirmed)
  if is_in_doubt(evidence, :sent) or is_in_doubt(evidence, :back) {
    fail Objection.parcels_in_question
  }

  order = cross_with_refund(evidence, units) else fail Objection.no_reading
  if own_refund is some(covered) {
    if not covered.may_be_among(units, record, confirmed, evidence) { fail Objection.no_reading }
    proof included_units_are_not_owed(order, units, covered, record, confirmed, evidence)
  }

  proof takeover_is_safe(order, record, confirmed, evidence, units)
  proof confirming_loses_no_unit(record.notes, confirmed, :refund(units), record.lines)
  proof refund_names_no_unit(record.notes, confirmed, :refund(units), record.lines)
  order
}

// No fewer units are known to have gone out once the answer is added.
spec fn loses_no_unit(record: Record, confirmed: [Confirmation], answer: Confirmation) -> Bool {
  every sku: Name {
    units_in_listed_parcels(record.notes, confirmed, :sent, record.lines, sku)
      <= units_in_listed_parcels(record.notes, confirmed + [answer], :sent, record.lines, sku)
  }
}
