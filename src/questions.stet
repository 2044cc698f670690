// What a person has to look up to settle an order that has two readings.
import ./events { Confirmation, Name }
import ./evidence { Evidence }
import ./notes { Direction }
import ./readings { is_in_doubt, is_refund_in_doubt, readings_differ, readings_differ_on_refund }

pub type Question = contents(Direction, Name) | refund

pub fn Question.answered_by(answer: Confirmation) -> Question {
  match answer {
    :shipment(sent) => :contents(:sent, sent.parcel)
    :take_back(back) => :contents(:back, back.parcel)
    :refund(_) => :refund
  }
}

pub spec fn is_in_question(evidence: Evidence, question: Question) -> Bool {
  match question {
    :contents(direction, label) =>
      readings_differ(evidence, direction) and evidence.parcels(direction).inexact.has(label)
    :refund => readings_differ_on_refund(evidence)
  }
}

// Shipments come first, then returns, and then the refund.
pub fn questions_about(evidence: Evidence) -> List<Question> {
  claim every question: Question { result.has(question) == is_in_question(evidence, question) }

  var questions = parcel_questions(evidence, :sent) + parcel_questions(evidence, :back)
  if is_refund_in_doubt(evidence) { questions.push(:refund) }
  questions
}

fn parcel_questions(evidence: Evidence, direction: Direction) -> List<Question> {
  if not is_in_doubt(evidence, direction) { return [] }
  evidence.parcels(direction).inexact.map(label => Question.contents(direction, label))
}
