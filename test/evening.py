#!/usr/bin/env python3
"""Runs the built program, $PROGRAM, on the example files, with a relay on a real socket."""
import csv
import io
import os
import shutil
import subprocess

from program import EXAMPLE, command
from relay import Relay

relay = Relay()
os.mkdir("record")


def reconcile(*options, exit_code, piped_prints=None, **variables):
    prints = None if piped_prints is None else "/dev/stdin"
    run = subprocess.run(
        command(*options, prints=prints, relay=relay),
        env={**os.environ, **variables}, input=piped_prints, capture_output=True, text=True, timeout=60,
    )
    assert run.returncode == exit_code, run
    return run


# A file may come through a pipe, and is checked all the same.
with open(f"{EXAMPLE}/prints.csv") as file:
    whole = file.read()
assert reconcile("--dry-run", exit_code=0, piped_prints=whole).stdout == reconcile("--dry-run", exit_code=0).stdout
assert "--accept-incomplete" in reconcile("--no-tls", exit_code=2, piped_prints=whole[:-2]).stderr
assert (relay.connections, os.listdir("record")) == (0, [])

# Nothing goes out unencrypted unless that's asked for, and an unusable relay is tried only once.
assert reconcile(exit_code=1).stdout.count("NOT SENT") == 3
assert (relay.connections, relay.accepted) == (1, [])

# A password never goes out unencrypted.
refused = reconcile("--no-tls", exit_code=2, SMTP_LOGIN="ann:secret@127.0.0.1")
assert "SMTP_LOGIN" in refused.stderr and "secret" not in refused.stderr, refused
assert relay.connections == 1

# A mail that's deferred at the very end is left to the next run, and holds up no other.
relay.deferring = {"oil@firm.example"}
assert "hasn't reached oil" in reconcile("--no-tls", exit_code=1).stdout
assert relay.recipients() == ["equities@firm.example", "control@firm.example"]

relay.deferring = set()
for _ in range(2):
    assert "\nUnassigned: 1\n" in reconcile("--no-tls", exit_code=0).stdout
    assert relay.recipients()[2:] == ["oil@firm.example"]

# Another program can read the mail.
mail = relay.mail_to("equities@firm.example")
assert mail["Subject"] == "Closing prices 2027-01-07, equities: 2 exceptions"
assert "<table" in mail.get_body(["html"]).get_content()
[attachment] = mail.iter_attachments()
assert attachment.get_filename() == "exceptions-2027-01-07-equities.csv"
rows = csv.DictReader(io.StringIO(attachment.get_payload(decode=True).decode("utf-8-sig")))
assert [(row["instrument"], row["kind"], row["close"], row["last_sale"]) for row in rows] == [
    ("ACME", "far_from_close", "100.00", "100.03"),
    ("QUIET", "only_in_closes", "7.00", ""),
]

# An address that the relay won't take holds up no other desk.
for refusal in [
    "550 5.1.1 no such user", "554 5.7.1 relay access denied", "452 4.2.2 mailbox full", "530 5.7.0 log in first",
]:
    shutil.rmtree("record")
    os.mkdir("record")
    relay.accepted, relay.refusals = [], {"equities@firm.example": refusal}
    for _ in range(2):
        report = reconcile("--no-tls", exit_code=1).stdout
        assert relay.recipients() == ["oil@firm.example", "control@firm.example"], refusal
        assert report.count("NOT SENT") == 1 and "hasn't reached equities" in report, report
