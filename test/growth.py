#!/usr/bin/env python3
"""Checks that the work of $PROGRAM grows in step with its input, whichever part of that grows.

Each evening is run at two sizes, with a relay that defers its mail, then takes it, and then isn't
needed. The measure is processor time, which a busy machine doesn't stretch.
"""
import resource
import subprocess
import tempfile

from program import command, desk, write_closes, write_desks, write_prints
from relay import Relay

SMALL, FACTOR = 1_500, 8
EARLY, LATE = "2027-01-07T12:00:00Z", "2027-01-07T17:00:00Z"
CLOSE = "100,0.01,2027-01-07T16:00:00Z"


def every_kind(size):
    """Returns the rows of the closes and the prints, with `size` exceptions of each kind or more."""
    closes, prints = [], []
    for at in range(size):
        closes += [f"FAR{at},{CLOSE}", f"LATE{at},{CLOSE}", f"BLANK{at},,,"]
        prints += [f"FAR{at},{EARLY},101", f"LATE{at},{LATE},101", f"UNLISTED{at},{EARLY},1"]
    return closes, prints


def listing(size):
    return f"instrument in {tuple(f'FAR{at}' for at in range(size))}"


# Each of these returns the closes, the prints and the desks' rules.
EVENINGS = {
    "one desk gets everything": lambda size: (*every_kind(size), ["true"]),
    "several desks get the same": lambda size: (*every_kind(size), ["instrument like 'F%'"] * 3),
    "nothing is assigned": lambda size: (*every_kind(size), ["false"]),
    "a desk lists its instruments": lambda size: (*every_kind(size), [listing(size)]),
    "one instrument has every print": lambda size: ([f"A,{CLOSE}"], [f"A,{EARLY},101"] * size * 20, ["true"]),
    "there are many desks": lambda size: (*every_kind(20), ["true"] * (size // 100)),
}


def seconds_used():
    usage = resource.getrusage(resource.RUSAGE_CHILDREN)
    return usage.ru_utime + usage.ru_stime


def seconds_for(closes, prints, rules):
    desks = [desk(f"d{at}", rule, tolerance_ticks=0) for at, rule in enumerate(rules)]
    write_closes(closes)
    write_prints(prints)
    write_desks(desks)

    relay, record, start = Relay(), tempfile.mkdtemp(dir="."), seconds_used()
    addresses = [entry["address"] for entry in desks]
    for relay.deferring, exit_code in [(addresses, 1), ([], 0), ([], 0)]:
        run = subprocess.run(
            command("--no-tls", folder=".", record=record, relay=relay),
            stdout=subprocess.DEVNULL, stderr=subprocess.PIPE, timeout=60,
        )
        assert run.returncode == exit_code, run
    assert relay.recipients() == addresses
    return seconds_used() - start


# Work that grows as the square takes 64 times as long. The extra second allows for noise.
for title, evening in EVENINGS.items():
    small, large = (seconds_for(*evening(size)) for size in [SMALL, SMALL * FACTOR])
    print(f"{title}: {small:.2f} s, and then {large:.2f} s", flush=True)
    assert large < 3 * FACTOR * small + 1, title
