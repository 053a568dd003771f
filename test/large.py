#!/usr/bin/env python3
"""Runs two large evenings through the built program, $PROGRAM."""
import os
import subprocess

from program import command, desk, write_closes, write_desks, write_prints
from relay import Relay

INSTRUMENTS, PRINTS_EACH, DESKS = 20_000, 100, 20
names = [f"S{number:05}" for number in range(INSTRUMENTS)]

write_closes(f"{name},100.00,0.01,2027-01-07T16:00:00Z" for name in names)

# Every last sale is 3 ticks off, and is followed by prints at the close from after the auction.
turns = [f"2027-01-07T15:{minute:02}:00Z,100.03" for minute in range(60)]
turns += [f"2027-01-07T16:{minute + 1:02}:00Z,100" for minute in range(PRINTS_EACH - 60)]
write_prints(f"{name},{turn}" for turn in turns for name in names)

# Each desk lists its instruments one by one, and nobody lists the last share of them.
share = INSTRUMENTS // (DESKS + 5)
desks = [desk(f"d{at}", f"instrument in {tuple(names[at * share:(at + 1) * share])}") for at in range(DESKS)]
write_desks(desks)

relay = Relay()
os.mkdir("record")


def reconcile(day, *options):
    return subprocess.check_output(
        command("--no-tls", *options, folder=".", relay=relay, day=day),
        text=True, timeout=20,
    )


for _ in range(2):
    report = reconcile("2027-01-07")
    assert f"\nAssigned: {DESKS * share}\n" in report
    assert f"\nUnassigned: {INSTRUMENTS - DESKS * share}\n" in report
    assert relay.recipients() == [entry["address"] for entry in desks]

[attachment] = relay.mail_to("d0@firm.example").iter_attachments()
assert attachment.get_payload(decode=True).count(b",far_from_close,100.00,100.03,3,") == share

# Against the next day's closes every last sale is stale too, and one desk wants to hear of it all.
write_closes(f"{name},101.00,0.01,2027-01-08T16:00:00Z" for name in names)
write_desks([desk("control")])

assert f"\nAssigned: {2 * INSTRUMENTS}\n" in reconcile("2027-01-08", "--accept-incomplete")
