// The shop's open orders.
import json { Json }
import ./entry { Entry, differs_only_in_standing }
import ./events { Event, Name }
import ./history { keeps_orders }
import ./mismatch { find_record_mismatch, matches_all_records }
import ./outcome { Outcome, instructions_in }
import ./standing { is_earned }

pub type Book { pub readonly orders: Map<Name, Entry> }
  claim every method { keeps_orders(old self, self) }

pub Book is Json { is_saved = true }

// Finds an order that could repeat something, since its record was changed, and says what's wrong.
pub fn Book.find_mismatch(self) -> (Name, Text)? {
  claim (result is none) == matches_all_records(self)

  for id, entry in @orders {
    if find_record_mismatch(entry) is some(problem) { return (id, problem) }
  }

  none
}

pub fn Book.hand_over(edit self) {
  proved require matches_all_records(self)
  claim every id, was in old @orders {
    @orders.get(id) is some(now)
      and now.standing is not :unexamined
      and if was.standing is :unexamined | :ambiguous(_) {
        differs_only_in_standing(was, now) and is_earned(now.standing, was.record, was.confirmed)
      } else {
        identical(now, was)
      }
  }

  for _, edit entry in @orders { entry.hand_over() }
}

// Returns none if there's no such order.
pub fn Book.follow(edit self, id: Name, event: Event) -> Outcome? {
  proved require matches_all_records(self)
  claim (result is none) == not (old @orders).has(id)
  claim every other: Name {
    other == id or identical(@orders.get(other), (old @orders).get(other))
  }

  // Each instruction that's returned is in that order's `issued`, and so has left its mark.
  claim if result is some(outcome) {
    @orders[id].issued == (old @orders)[id].issued + instructions_in(outcome)
  }

  edit entry = @orders.get(id) else return none
  entry.follow(event)
}
