#!/usr/bin/env python3
"""Has a real relay keep the oil desk's mail from $PROGRAM, and then fail to say so.

The proofs take the mail library's word that it asks before it ends a mail, and that it only calls a
mail undelivered if it is. This tries both.
"""
import os
import subprocess
import tempfile

from program import command
from relay import Relay

KILL = object()


class TroubledRelay(Relay):
    def __init__(self, trouble):
        super().__init__()
        self.trouble = trouble
        self.record = tempfile.mkdtemp(dir=".")
        self.entries_seen = []

    def on_accepted(self, recipient):
        desk = recipient.split("@")[0]
        self.entries_seen.append(os.path.exists(f"{self.record}/2027-01-07.{desk}.json"))
        if desk != "oil":
            return "250 queued"
        if self.trouble is KILL:
            return self.program.kill()
        return self.trouble

    def reconcile(self):
        self.program = subprocess.Popen(
            command("--no-tls", record=self.record, relay=self),
            stdout=subprocess.PIPE, stderr=subprocess.DEVNULL, text=True,
        )
        report, _ = self.program.communicate(timeout=60)
        return self.program.returncode, report


for trouble in [KILL, None, "pardon?", "354 go on"]:
    relay = TroubledRelay(trouble)
    assert relay.reconcile()[0] == (-9 if trouble is KILL else 1), trouble

    exit_code, report = relay.reconcile()
    assert exit_code == 1 and report.count("UNCONFIRMED") == 1, (trouble, report)
    assert "hasn't reached oil" in report.split("\nUnassigned: ")[1], (trouble, report)
    assert relay.recipients() == ["equities@firm.example", "oil@firm.example", "control@firm.example"], trouble
    assert relay.entries_seen == [True] * 3, trouble
