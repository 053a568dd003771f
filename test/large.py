#!/usr/bin/env python3
"""Runs two large evenings through the built program, $PROGRAM."""
import json
import os
import subprocess

from relay import Relay

INSTRUMENTS, PRINTS_EACH, DESKS = 20_000, 100, 20
names = [f"S{number:05}" for number in range(INSTRUMENTS)]

with open("closes.csv", "w") as closes:
    closes.write("instrument,close,tick_size,auction_time\n")
    closes.writelines(f"{name},100.00,0.01,2027-01-07T16:00:00Z\n" for name in names)

# Every last sale is 3 ticks off, and is followed by prints at the close from after the auction.
with open("prints.csv", "w") as prints:
    prints.write("instrument,time,price\n")
    for turn in range(PRINTS_EACH):
        row = f"2027-01-07T15:{turn:02}:00Z,100.03" if turn < 60 else f"2027-01-07T16:{turn - 59:02}:00Z,100"
        prints.writelines(f"{name},{row}\n" for name in names)

# Each desk lists its instruments one by one, and nobody lists the last share of them.
share = INSTRUMENTS // (DESKS + 5)
desks = [
    {
        "name": f"d{at}",
        "address": f"d{at}@firm.example",
        "tolerance_ticks": 2,
        "rule": f"instrument in {tuple(names[at * share:(at + 1) * share])}",
    }
    for at in range(DESKS)
]
with open("desks.json", "w") as file:
    json.dump({"sender": "closes@firm.example", "stale_after_seconds": 900, "desks": desks}, file)

relay = Relay()
os.mkdir("record")


def reconcile(day, *options):
    return subprocess.check_output(
        [os.environ["PROGRAM"], "--day", day, "--closes", "closes.csv", "--prints", "prints.csv"]
        + ["--desks", "desks.json", "--record", "record", "--relay", relay.address, "--no-tls", *options],
        text=True, timeout=20,
    )


for _ in range(2):
    report = reconcile("2027-01-07")
    assert f"\nAssigned: {DESKS * share}\n" in report
    assert f"\nUnassigned: {INSTRUMENTS - DESKS * share}\n" in report
    assert relay.recipients() == [desk["address"] for desk in desks]

[attachment] = relay.mail_to("d0@firm.example").iter_attachments()
assert attachment.get_payload(decode=True).count(b",far_from_close,100.00,100.03,3,") == share

# Against the next day's closes every last sale is stale too, and one desk wants to hear of it all.
with open("closes.csv", "w") as closes:
    closes.write("instrument,close,tick_size,auction_time\n")
    closes.writelines(f"{name},101.00,0.01,2027-01-08T16:00:00Z\n" for name in names)

with open("desks.json", "w") as file:
    desk = {"name": "control", "address": "control@firm.example", "tolerance_ticks": 2, "rule": "true"}
    json.dump({"sender": "closes@firm.example", "stale_after_seconds": 900, "desks": [desk]}, file)

assert f"\nAssigned: {2 * INSTRUMENTS}\n" in reconcile("2027-01-08", "--accept-incomplete")
