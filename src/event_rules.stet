// What Entry.follow is proved to do. Each rule compares an order's entry before an event and after
// it, given the event's outcome.
import ./answers { is_good_answer }
import ./covered { covers_just, owes_nothing_covered }
import ./crossing { takes_over }
import ./entry { Entry }
import ./events { Counts, Event, RefundCause }
import ./evidence { Evidence }
import ./history { is_marked_by, knows_parcel }
import ./new_workflow { accounts_for, is_possible, leads_to, repeats_no_parcel }
import ./objections { fits_readings }
import ./old_workflow { records }
import ./outcome { Outcome, instructions_in }
import ./standing { crosses_safely, is_earned }

pub spec fn reports_owner(before: Entry, outcome: Outcome, after: Entry) -> Bool {
  (outcome.decided_by is :new) == (before.standing is :crossed(_))
    and outcome.has_just_crossed
      == (before.standing is not :crossed(_) and after.standing is :crossed(_))
}

// No event changes a note. One that's refused changes nothing, except that an order that's neither
// crossed nor held is judged again.
pub spec fn keeps_what_was_there(before: Entry, outcome: Outcome, after: Entry) -> Bool {
  after.record.notes.starts_with(before.record.notes)
    and if outcome.decision is :refused(_) {
      identical(after.record, before.record)
        and if before.standing is :crossed(_) | :held(_) { identical(after, before) }
    }
}

// Whatever the old module answers, it can't ship or refund any part of a crossed order.
pub spec fn obeys_new_workflow(
  before: Entry,
  event: Event,
  outcome: Outcome,
  after: Entry,
) -> Bool {
  :crossed(was) = before.standing else return true
  after.standing is :crossed(now) and match outcome.decision {
    :accepted(instruction) => is_possible(was, event)
      and leads_to(was, event, now)
      and accounts_for(was, now, instruction)
      and repeats_no_parcel(was, event, now, instruction)
    :refused(_) => not is_possible(was, event)
  }
}

// What the old module accepts is in its record, and the shop is told to do it.
pub spec fn obeys_old_module(before: Entry, event: Event, outcome: Outcome, after: Entry) -> Bool {
  if event.confirmation() is not none or outcome.decided_by is :new { return true }
  :accepted(instruction) = outcome.decision else return true
  records(before.record, event, after.record) and match event {
    :ship(parcel) => instruction == :ship(parcel)
    :ship_rest(label) => instruction == :ship_rest(label)
    :refund => instruction == :refund_by_hand
    else => instruction is none
  }
}

// A held order never ships or refunds, and no other ships on a guess or moves what can't be there.
pub spec fn risks_nothing(before: Entry, event: Event, outcome: Outcome) -> Bool {
  (if before.standing is :held(_) { instructions_in(outcome).is_empty() })
    and if before.standing is :unexamined | :ambiguous(_) and outcome.decision is :accepted(_) {
      fits_readings(before.record, before.confirmed, event)
    }
}

// Nothing else that the old module accepts is refused.
pub spec fn refuses_only_risks(before: Entry, event: Event, outcome: Outcome) -> Bool {
  if outcome.decided_by is :new or outcome.decision is :accepted(_) { return true }
  if before.standing is :held(_) {
    event is :ship(_) | :ship_rest(_) | :refund
  } else {
    not fits_readings(before.record, before.confirmed, event)
  }
}

// A confirmation ships and refunds nothing, and leaves the record as it was typed.
pub spec fn takes_just_good_answers(
  before: Entry,
  event: Event,
  outcome: Outcome,
  after: Entry,
) -> Bool {
  answer = event.confirmation() else return true
  instructions_in(outcome).is_empty()
    and identical(after.record, before.record)
    and outcome.dissent is none
    and (outcome.decision is :accepted(_))
      == (before.standing is :unexamined | :ambiguous(_)
        and is_good_answer(before.record, before.confirmed, before.own_refund(), answer))
}

// A confirmed refund takes its order across, with just those units refunded. After any other event,
// an order that was left behind is judged again, on the records that the event leaves.
pub spec fn is_judged_again(before: Entry, event: Event, outcome: Outcome, after: Entry) -> Bool {
  if refund_confirmed_by(event, outcome) is some(units) {
    after.standing is :crossed(order)
      and Evidence.of(before.record, before.confirmed) returns evidence
      and takes_over(order, evidence, units)
  } else {
    before.standing is :crossed(_) | :held(_)
      or is_earned(after.standing, after.record, after.confirmed)
  }
}

spec fn refund_confirmed_by(event: Event, outcome: Outcome) -> Counts? {
  if event is :confirm_refund(paid_back) and outcome.decision is :accepted(_) {
    paid_back.items
  } else {
    none
  }
}

// Whichever workflow gives an instruction, the order is marked with it, even if it then crosses.
pub spec fn leaves_its_marks(before: Entry, event: Event, outcome: Outcome, after: Entry) -> Bool {
  is_marked_by(before, instructions_in(outcome), after)
    and (if outcome.decision is :accepted(_) and event is :take_back(back) {
      not knows_parcel(before, :back, back.parcel) and knows_parcel(after, :back, back.parcel)
    })
    and if before.standing is not :crossed(_) and after.standing is :crossed(order) {
      crosses_safely(order, after.record, after.confirmed, refund_confirmed_by(event, outcome))
    }
}

// Each of the entry's three lists gains just what was accepted.
pub spec fn lists_what_was_accepted(
  before: Entry,
  event: Event,
  outcome: Outcome,
  after: Entry,
) -> Bool {
  identical(after.issued, before.issued + instructions_in(outcome))
    and (if outcome.decided_by is :old and outcome.decision is :accepted(_) {
      identical(after.recorded, before.recorded + causes_in(event))
    } else {
      identical(after.recorded, before.recorded)
    })
    and if event.confirmation() is some(answer) and outcome.decision is :accepted(_) {
      identical(after.confirmed, before.confirmed + [answer])
    } else {
      identical(after.confirmed, before.confirmed)
    }
}

spec fn causes_in(event: Event) -> List<RefundCause> {
  match event {
    :take_back(back) => [:take_back(back)]
    :cancel => [:cancel]
    :pay | :ship(_) | :ship_rest(_) | :refund => []
    :confirm_shipment(_) | :confirm_return(_) | :confirm_refund(_) => []
  }
}

// The order remembers what the old module's refund covered, and no answer makes that owed again.
pub spec fn remembers_own_refund(
  before: Entry,
  event: Event,
  outcome: Outcome,
  after: Entry,
) -> Bool {
  (if outcome.decision is :accepted(some(:refund_by_hand)) {
    after.own_refund() is some(covered) and covers_just(covered, before.record)
  } else {
    identical(after.own_refund(), before.own_refund())
  })
    and if refund_confirmed_by(event, outcome) is not none
        and after.standing is :crossed(order)
        and after.own_refund() is some(covered) {
          owes_nothing_covered(order, covered, after.record, before.confirmed)
        }
}
