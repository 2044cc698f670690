// What came of one event.
import ./events { Instruction }

pub type Workflow = old | new
pub type Decision = accepted(Instruction?) | refused(Text)

pub data Outcome {
  decided_by: Workflow,
  decision: Decision,

  // The old module's answer about a crossed order, if just one of the two workflows refused.
  dissent: Decision? = none,
  has_just_crossed: Bool = false,
}

pub spec fn instructions_in(outcome: Outcome) -> List<Instruction> {
  if outcome.decision is :accepted(some(instruction)) { [instruction] } else { [] }
}
