// Why the command itself refuses an event of an order that's left behind.
import ./contradiction { Contradiction }
import ./events { Confirmation, Event }
import ./evidence { Evidence }
import ./old_workflow { Record, is_spelled_as_ordered }
import ./readings {
  could_pack, every_reading_has_waiting, is_surely_waiting, may_have_waiting, some_reading_has,
  some_reading_has_any_waiting,
}

pub table Objection   | reason: Str {
  held                | "it's held for review"
  not_in_question     | "that isn't in question"
  parcels_in_question | "its parcels need looking up first"
  no_reading          | "no reading of its records allows that"
}

// Whether the record's readings have the units that the event would move.
pub spec fn fits_readings(record: Record, confirmed: [Confirmation], event: Event) -> Bool {
  match event {
    :ship(sent) => Evidence.of(record, confirmed) returns evidence
      and every_reading_has_waiting(evidence, sent.items)
    :ship_rest(_) =>
      Evidence.of(record, confirmed) returns evidence and some_reading_has_any_waiting(evidence)
    :take_back(back) => Evidence.of(record, confirmed) returns evidence
      and some_reading_has(evidence, :back, back.items)
    :pay | :cancel | :refund => true
    :confirm_shipment(_) | :confirm_return(_) | :confirm_refund(_) => true
  }
}

pub fn find_misfit(record: Record, confirmed: [Confirmation], event: Event) -> Objection? {
  claim (result is none) == fits_readings(record, confirmed, event)
  claim if result is none and event is :ship(sent) {
    is_spelled_as_ordered(sent.items, record.lines)
  }

  if event is not :ship(_) | :ship_rest(_) | :take_back(_) { return none }
  evidence = Evidence.of(record, confirmed) catch Contradiction(_) { return :no_reading }
  match event {
    :ship(sent) if is_surely_waiting(evidence, sent.items) => none
    :ship(sent) if could_pack(evidence, :sent, sent.items) => :parcels_in_question
    :ship(_) => :no_reading
    :ship_rest(_) if not may_have_waiting(evidence) => :no_reading
    :take_back(back) if not could_pack(evidence, :back, back.items) => :no_reading
    else => none
  }
}
