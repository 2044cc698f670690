"""The Python side of old_workflow.stet. It turns each event into a call of the old module."""

import fulfillment
from stet import Event, Record, Refused

FIELDS = ("lines", "paid", "partial", "shipped", "canceled", "returned", "refunded", "notes")


def contents(items):
    """Words a parcel's contents as a careful packer would."""
    return ", ".join(f"{count} x {sku}" for sku, count in items.items())


def apply(record, event):
    order = fulfillment.Order(**{name: getattr(record, name) for name in FIELDS})
    try:
        match event:
            case Event.pay:
                order.pay()
            case Event.ship(sent):
                order.ship_part(sent.parcel, contents(sent.items))
            case Event.ship_rest(label):
                order.ship_rest(label.parcel)
            case Event.cancel:
                order.cancel()
            case Event.take_back(back):
                order.take_back(back.parcel, contents(back.items))
            case Event.refund:
                order.refund()
            case _:
                raise NotImplementedError(event)
    except fulfillment.Refused as refusal:
        raise Refused(str(refusal)) from None

    return Record(**{name: getattr(order, name) for name in FIELDS})
