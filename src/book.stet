// The shop's open orders, and which workflow each belongs to.
import json { Json }
import ./crossing { Ambiguous, cross }
import ./events { Name }
import ./evidence { Contradiction, Evidence }
import ./new_workflow { Order }
import ./old_workflow { Record }

// Only a crossed order belongs to the new workflow. The others belong to the old module.
pub type Standing =
  | unexamined
  | ambiguous(Ambiguous)
  | held(Text)  // Its records contradict themselves, for this reason.
  | crossed(Order)

pub type Entry { pub readonly record: Record, pub readonly standing: Standing = :unexamined }
  // An order that has crossed never goes back.
  claim every method {
    if old @standing is :crossed(_) { @standing is :crossed(_) }
  }

  // A later event could make contradictory records look sound, so only a person ends a hold.
  claim every method {
    if old @standing is :held(_) { @standing is :held(_) }
  }

pub Entry is Json

pub fn Entry.new(take record: Record) -> Entry { Entry { record } }

// Moves the order to the new workflow if that's safe, and otherwise records why not.
pub fn Entry.hand_over(edit self) {
  // An order is never read from its flags a second time, which could forget what happened since.
  claim if old @standing is :crossed(_) { identical(self, old self) }
  claim @standing is not :unexamined

  if @standing is :unexamined | :ambiguous(_) { @standing = examine(@record) }
}

fn examine(record: Record) -> Standing {
  order = cross(Evidence.of(record)) catch obstacle {
    return match obstacle {
      Ambiguous(readings) => :ambiguous(readings)
      Contradiction(contradiction) => :held(contradiction.reason())
    }
  }

  :crossed(order)
}

pub data Book { orders: Map<Name, Entry> }
pub Book is Json

pub fn Book.hand_over(edit self) {
  for _, edit entry in @orders { entry.hand_over() }
}
