// The way to the older Python module. old_workflow.py answers the port, by calling
// legacy/fulfillment.py, which says what the flags mean.
import json { Json }
import ./events { Event, Items }

// All that the old module keeps about an order.
pub data Record {
  lines: Items,
  paid: Bool = false,
  partial: Bool = false,
  shipped: Bool = false,
  canceled: Bool = false,
  returned: Bool = false,
  refunded: Bool = false,
  notes: List<Text> = [],
}

pub Record is Json

pub data Refused { reason: Text }

pub port OldWorkflow {
  // Returns the record as the event leaves it.
  apply(record: Record, event: Event) readonly -> Record fails Refused
}
