#!/usr/bin/env python3
"""Runs the built program, $PROGRAM, as the firm will: with STARTTLS, a login and a private root."""
import os
import ssl
import subprocess

from program import command
from relay import Relay

LOGIN = ("ann", "s3cr:t@word")
os.mkdir("record")


def make_certificate(name, *options):
    subprocess.run(
        ["openssl", "req", "-x509", "-newkey", "ec", "-pkeyopt", "ec_paramgen_curve:P-256", "-nodes"]
        + ["-days", "2", "-subj", f"/CN={name}", "-keyout", f"{name}.key", "-out", f"{name}.pem", *options],
        check=True, capture_output=True,
    )


def tls_for(host, root):
    make_certificate(
        "relay", "-CA", f"{root}.pem", "-CAkey", f"{root}.key",
        "-addext", f"subjectAltName={host}", "-addext", "basicConstraints=CA:FALSE",
    )
    context = ssl.SSLContext(ssl.PROTOCOL_TLS_SERVER)
    context.load_cert_chain("relay.pem", "relay.key")
    return context


def reconcile(relay, exit_code, password=LOGIN[1]):
    run = subprocess.run(
        command(relay=relay),
        env={**os.environ, "SSL_CERT_FILE": "firm.pem", "SMTP_LOGIN": f"ann:{password}@127.0.0.1"},
        capture_output=True, text=True, timeout=60,
    )
    assert run.returncode == exit_code, run
    assert password not in run.stdout + run.stderr, run
    assert relay.in_the_clear <= {"EHLO", "STARTTLS", "QUIT"}, relay.in_the_clear
    return run.stdout


make_certificate("firm")
make_certificate("stranger")

# An impostor gets neither the password nor a mail, whether it has no TLS, a certificate from
# another root, or the firm's certificate for another host.
for tls in [None, tls_for("IP:127.0.0.1", "stranger"), tls_for("DNS:other.example", "firm")]:
    impostor = Relay(tls, LOGIN)
    assert reconcile(impostor, exit_code=1).count("NOT SENT") == 3
    assert (impostor.connections, impostor.logins, impostor.accepted) == (1, [], [])

# A wrong password is tried only once, so that it can't lock the account.
relay = Relay(tls_for("IP:127.0.0.1", "firm"), LOGIN)
assert reconcile(relay, exit_code=1, password="mistyped").count("NOT SENT") == 3
assert (relay.logins, relay.accepted) == ([("ann", "mistyped")], [])

# None of that keeps a desk from its mail, and a rerun doesn't so much as connect.
for _ in range(2):
    assert "\nUnassigned: 1\n" in reconcile(relay, exit_code=0)
    assert relay.recipients() == ["equities@firm.example", "oil@firm.example", "control@firm.example"]
    assert (relay.connections, relay.logins[1:]) == (4, [LOGIN] * 3)

[attachment] = relay.mail_to("equities@firm.example").iter_attachments()
assert b"\nACME,far_from_close,100.00,100.03,3," in attachment.get_payload(decode=True)
