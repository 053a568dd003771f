#!/usr/bin/env python3
"""Checks whom $PROGRAM mails, and whom it tries, whatever a relay refuses and however it says so."""
import itertools
import subprocess
import tempfile

from program import command
from relay import Relay

DESKS = ["equities@firm.example", "oil@firm.example", "control@firm.example"]
relay = Relay()


def reconcile(record):
    """Returns the exit code, and the desks that the report calls NOT SENT."""
    run = subprocess.run(
        command("--no-tls", record=record, relay=relay),
        capture_output=True, text=True, timeout=60,
    )
    return run.returncode, [f"{row.split()[0]}@firm.example" for row in run.stdout.splitlines() if "NOT SENT" in row]


def check(mailed, tried, **settings):
    """Runs an evening with the relay set so, and again once it's mended."""
    record, mended = tempfile.mkdtemp(dir="."), {name: getattr(relay, name) for name in settings}
    vars(relay).update(settings, accepted=[], connections=0)
    rest = [desk for desk in DESKS if desk not in mailed]
    seen = (reconcile(record), relay.recipients(), relay.connections)
    assert seen == ((1, rest), mailed, tried), (settings, seen)

    vars(relay).update(mended)
    assert reconcile(record) == (0, []) and relay.recipients() == mailed + rest, settings


def check_refusal(reply, refused, **settings):
    """Every desk that the relay would take gets its one mail."""
    mailed = [desk for desk in DESKS if desk not in refused]
    check(mailed, len(DESKS), refusals=dict.fromkeys(refused, reply), **settings)


# Each refusal code but 421, for one address.
for code in [*range(400, 421), *range(422, 600)]:
    check_refusal(f"{code} no", DESKS[:1])

# Any of the addresses, at any line from the one that names it. A reply's words make no difference.
for count, line, reply in itertools.product(
    [1, 2, 3], ["RCPT", "DATA", "."], ["530 5.7.0 (421 at sender)", "530-log in\r\n530 first", "550 5.1.1 no"]
):
    for refused in itertools.combinations(DESKS, count):
        check_refusal(reply, refused, refuses_at=line)

for pipelining, hangs_up in itertools.product([False, True], repeat=2):
    manner = {"offers_pipelining": pipelining, "hangs_up": hangs_up}
    check_refusal("530 5.7.0 log in first", DESKS[:1], **manner)

    # No more desks are tried once the relay answers an address by closing down.
    for at, reply in itertools.product([0, 1], ["421 4.3.2 closing down", "421-closing\r\n421 down"]):
        check(DESKS[:at], at + 1, refusals={DESKS[at]: reply}, **manner)

    # Nor if it wants a login for the sender. tls.py has a login that's refused.
    check([], 1, login=("ann", "secret"), **manner)

# Nor if it won't begin.
for greeting in ["421 4.3.2 closing down", "554 no service", "530 5.7.0 not at recipients"]:
    check([], 1, greeting=greeting)
