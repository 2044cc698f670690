// One order of the book: its old record, where it stands, and what the command has done about it.
import json { Json }
import ./answers { judge_parcel_answer, judge_refund_answer }
import ./confirmed { stays_borne_out }
import ./contradiction { Contradiction }
import ./covered { Covered }
import ./event_rules {
  is_judged_again, keeps_what_was_there, leaves_its_marks, lists_what_was_accepted,
  obeys_new_workflow, obeys_old_module, refuses_only_risks, remembers_own_refund, reports_owner,
  risks_nothing, takes_just_good_answers,
}
import ./events { Confirmation, Event, Instruction, RefundCause }
import ./evidence { Evidence }
import ./history { is_marked_by, marks_add_up }
import ./mismatch { matches_record, stays_up_to_date }
import ./new_workflow { Order, Refusal }
import ./notes { later_notes_add_their_units, order_of_lines_is_ignored }
import ./objections { Objection, find_misfit }
import ./old_workflow { OldWorkflow, Record }
import ./outcome { Decision, Outcome, instructions_in }
import ./questions { Question, is_in_question, questions_about }
import ./standing { Standing, crosses_safely, examine, is_earned }

pub type Entry {
  pub readonly record: Record,
  pub readonly standing: Standing = :unexamined,

  // The shipments and refunds that this command has ordered, in case a run's report is lost.
  pub readonly issued: List<Instruction> = [],

  // The returns and cancellations that were accepted while it was left behind, in case a mend of
  // its record leaves one out.
  pub readonly recorded: List<RefundCause> = [],

  // The answers that it accepted. They count as records, but the old module never sees them.
  pub readonly confirmed: List<Confirmation> = [],

  // What the `refund_by_hand` in `issued` covered. Earlier versions didn't save that.
  pub readonly covered: Covered? = none,
}
  // An order that has crossed never goes back.
  claim every method {
    if old @standing is :crossed(_) { @standing is :crossed(_) }
  }

  // A later event could make contradictory records look sound, so only a person ends a hold.
  claim every method {
    if old @standing is :held(_) { @standing is :held(_) }
  }

pub Entry is Json

pub fn Entry.new(take record: Record) -> Entry { Entry { record } }

// A person takes a refund that was never carried out off `issued`, and then it covered nothing.
pub fn Entry.own_refund(self) -> Covered? {
  if @issued.has(:refund_by_hand) { @covered } else { none }
}

pub spec fn differs_only_in_standing(before: Entry, after: Entry) -> Bool {
  identical(after, Entry { ..before, standing: after.standing })
}

// Moves the order to the new workflow if that's safe, and otherwise records why not.
pub fn Entry.hand_over(edit self) {
  // An order is never read from its flags a second time, which could forget what happened since.
  claim if old @standing is :crossed(_) { identical(self, old self) }
  claim if old @standing is :held(_) { identical(self, old self) }
  claim @standing is not :unexamined
  claim if old @standing is :unexamined | :ambiguous(_) {
    is_earned(@standing, @record, @confirmed)
  }

  claim is_marked_by(old self, [], self)
  claim if old @standing is not :crossed(_) and @standing is :crossed(order) {
    crosses_safely(order, @record, @confirmed, none)
  }

  claim differs_only_in_standing(old self, self)

  if @standing is :unexamined | :ambiguous(_) { @standing = examine(@record, @confirmed) }
}

spec fn asks(entry: Entry, question: Question) -> Bool {
  entry.standing is :ambiguous(_)
    and Evidence.of(entry.record, entry.confirmed) returns evidence
    and is_in_question(evidence, question)
}

pub fn Entry.questions(self) -> List<Question> {
  claim every question: Question { result.has(question) == asks(self, question) }

  if @standing is not :ambiguous(_) { return [] }
  evidence = Evidence.of(@record, @confirmed) catch Contradiction(_) { return [] }
  questions_about(evidence)
}

// Lets the workflow that owns the order decide on the event. event_rules.stet defines the claims.
pub fn Entry.follow(edit self, event: Event) -> Outcome {
  claim reports_owner(old self, result, self)
  claim keeps_what_was_there(old self, result, self)
  claim obeys_new_workflow(old self, event, result, self)
  claim obeys_old_module(old self, event, result, self)
  claim risks_nothing(old self, event, result)
  claim if OldWorkflow.apply returned _ { refuses_only_risks(old self, event, result) }
  claim takes_just_good_answers(old self, event, result, self)
  claim is_judged_again(old self, event, result, self)
  claim leaves_its_marks(old self, event, result, self)
  claim lists_what_was_accepted(old self, event, result, self)
  claim remembers_own_refund(old self, event, result, self)
  claim if matches_record(old self) { matches_record(self) }

  outcome = if event.confirmation() is some(answer) { @confirm(answer) } else { @decide(event) }
  if outcome.decision is :accepted(some(instruction)) {
    @issued.push(instruction)
    if instruction is :refund_by_hand { @covered = Covered.of(@record) }
  }

  if outcome.decided_by is :old and outcome.decision is :accepted(_) {
    if event is :take_back(back) { @recorded.push(:take_back(back)) }
    if event is :cancel { @recorded.push(:cancel) }
  }

  outcome
}

fn Entry.decide(edit self, event: Event) -> Outcome {
  claim reports_owner(old self, result, self)
  claim keeps_what_was_there(old self, result, self)
  claim obeys_new_workflow(old self, event, result, self)
  claim is_marked_by(old self, instructions_in(result), self)

  var record = copy @record
  old_decision = ask_old_module(edit record, event)

  if edit @standing is :crossed(order) {
    spec before = order
    decision = ask_new_workflow(edit order, event)
    if decision is :accepted(instruction) {
      proof stays_up_to_date(before, @record, event, instruction, order, record)
      @record = record
      prove is_marked_by(old self, if instruction is some(given) { [given] } else { [] }, self)
    }

    agree = (decision is :accepted(_)) == (old_decision is :accepted(_))
    return Outcome { decided_by: :new, decision, dissent: if agree { none } else { old_decision } }
  }

  decision: Decision = if old_decision is :accepted(_) and @objection_to(event) is some(objection) {
    :refused(objection.reason)
  } else {
    old_decision
  }

  proof order_of_lines_is_ignored(record.notes, @confirmed, record.lines, @record.lines)
  proof later_notes_add_their_units(@record.notes, record.notes, @confirmed, @record.lines)
  proof stays_borne_out(@record, record, @confirmed)
  if decision is :accepted(_) { @record = record }
  spec issued: List<Instruction> = if decision is :accepted(some(given)) { [given] } else { [] }
  spec unjudged = self
  prove is_marked_by(old self, issued, unjudged)
  @hand_over()
  proof marks_add_up(old self, issued, unjudged, [], self)
  Outcome { decided_by: :old, decision, has_just_crossed: @standing is :crossed(_) }
}

// Why an order that's left behind refuses the event, even if the old module accepts it.
fn Entry.objection_to(self, event: Event) -> Objection? {
  if @standing is :held(_) {
    if event is :ship(_) | :ship_rest(_) | :refund { return :held }
    return none
  }

  find_misfit(@record, @confirmed, event)
}

fn Entry.confirm(edit self, answer: Confirmation) -> Outcome {
  claim reports_owner(old self, result, self)
  claim is_marked_by(old self, instructions_in(result), self)

  if @standing is :crossed(_) {
    return Outcome { decided_by: :new, decision: :refused(Refusal.already_crossed.reason) }
  }

  @standing = @standing_with(answer) catch objection {
    @hand_over()
    return Outcome {
      decided_by: :old,
      decision: :refused(objection.reason),
      has_just_crossed: @standing is :crossed(_),
    }
  }

  @confirmed.push(answer)
  Outcome {
    decided_by: :old,
    decision: :accepted(none),
    has_just_crossed: @standing is :crossed(_),
  }
}

// Where an order that's left behind would stand with this answer. Fails with an Objection to it.
fn Entry.standing_with(self, answer: Confirmation) -> Standing {
  if @standing is :held(_) { fail Objection.held }
  match answer {
    :shipment(_) | :take_back(_) => judge_parcel_answer(@record, @confirmed, answer)
    :refund(units) => :crossed(judge_refund_answer(@record, @confirmed, @own_refund(), units))
  }
}

fn ask_new_workflow(edit order: Order, event: Event) -> Decision {
  instruction = order.apply(event) catch refusal { return :refused(refusal.reason) }
  :accepted(instruction)
}

fn ask_old_module(edit record: Record, event: Event) -> Decision {
  record = OldWorkflow.apply(record, event) catch refusal { return :refused(refusal.reason) }
  :accepted(match event {
    :pay
      | :cancel
      | :take_back(_)
      | :confirm_shipment(_)
      | :confirm_return(_)
      | :confirm_refund(_) => none
    :ship(parcel) => :ship(parcel)
    :ship_rest(label) => :ship_rest(label)
    :refund => :refund_by_hand
  })
}
