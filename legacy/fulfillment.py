"""The shop's older fulfillment workflow.

It never counts units. An order has six flags, which are only ever set, and a list of notes:

    paid      The customer paid.
    partial   A parcel left that the packer didn't call the last. It may still have been.
    shipped   The packer sent whatever was left. `partial` stays set.
    canceled  Whatever was left won't be sent. Earlier parcels are unaffected.
    returned  Something came back.
    refunded  A clerk paid back all that was canceled or returned at that moment.

Each partial shipment and each return adds a note with the parcel's label, followed by whatever the
packer typed about its contents, which may be nothing.
"""

from dataclasses import dataclass, field


class Refused(Exception):
    """The order's flags don't allow the step. The order is unchanged."""


@dataclass
class Order:
    lines: dict[str, int]
    paid: bool = False
    partial: bool = False
    shipped: bool = False
    canceled: bool = False
    returned: bool = False
    refunded: bool = False
    notes: list[str] = field(default_factory=list)

    def pay(self):
        if self.paid:
            raise Refused("it's already paid")
        self._check_open()
        self.paid = True

    def ship_part(self, parcel, contents=""):
        self._check_can_ship(parcel)
        self.partial = True
        self._add_note(f"shipped {parcel}", contents)

    def ship_rest(self, parcel):
        self._check_can_ship(parcel)
        self.shipped = True

    def cancel(self):
        self._check_open()
        self.canceled = True

    def take_back(self, parcel, contents=""):
        if self._has_note(f"returned {parcel}"):
            raise Refused("that parcel has already come back")
        if not (self.partial or self.shipped):
            raise Refused("nothing has been shipped")
        self.returned = True
        self._add_note(f"returned {parcel}", contents)

    def refund(self):
        if not self.paid:
            raise Refused("it isn't paid")
        if self.refunded:
            raise Refused("it's already marked refunded")
        if not (self.canceled or self.returned):
            raise Refused("nothing is canceled or returned")
        self.refunded = True

    def comment(self, text):
        self._add_note("comment", text)

    def _check_open(self):
        if self.canceled:
            raise Refused("it's marked canceled")
        if self.shipped:
            raise Refused("it's marked shipped")

    def _check_can_ship(self, parcel):
        if self._has_note(f"shipped {parcel}"):
            raise Refused("that parcel has already been shipped")
        if not self.paid:
            raise Refused("it isn't paid")
        self._check_open()

    def _add_note(self, heading, text):
        self.notes.append(f"{heading}: {text}" if text else heading)

    def _has_note(self, heading):
        return any(note.partition(":")[0] == heading for note in self.notes)
