"""A small SMTP relay on the loopback address, for the scripts in this folder."""
import base64
import email
import email.policy
import socket
import socketserver
import threading


class Relay(socketserver.ThreadingTCPServer):
    """Offers STARTTLS if it has a `tls` context, and demands a login if it has one, as (user, password)."""

    daemon_threads = True

    def __init__(self, tls=None, login=None):
        super().__init__(("127.0.0.1", 0), Session)
        self.address = "127.0.0.1:%d" % self.server_address[1]
        self.tls, self.login = tls, login
        self.greeting, self.offers_pipelining = "220 ready", False
        self.connections = 0
        self.in_the_clear = set()  # the verbs of the commands that came without TLS
        self.logins = []  # each (user, password) that was tried
        self.accepted = []  # (recipient, bytes)
        self.refusals = {}  # the reply to each recipient that isn't accepted
        self.refuses_at = "RCPT"  # the line that gets that reply, which may also be "DATA" or "."
        self.hangs_up = False  # after such a reply, or after asking for a login
        self.deferring = set()  # recipients whose mail is deferred once all of it has arrived
        threading.Thread(target=self.serve_forever, daemon=True).start()

    def on_accepted(self, recipient):
        """Returns the reply to a mail that has been kept, or None to hang up."""
        return "250 queued"

    def recipients(self):
        return [recipient for recipient, _ in self.accepted]

    def mail_to(self, wanted):
        [data] = [data for recipient, data in self.accepted if recipient == wanted]
        return email.message_from_bytes(data, policy=email.policy.default)


class Session(socketserver.BaseRequestHandler):
    def handle(self):
        self.server.connections += 1
        self.lines = self.request.makefile("rb")
        self.is_encrypted, self.may_send = False, self.server.login is None
        try:
            self.reply(self.server.greeting)
            while line := self.lines.readline().decode():
                verb = line.split()[0]
                if not self.is_encrypted:
                    self.server.in_the_clear.add(verb)
                if verb == "QUIT":
                    return
                self.answer(verb, line)
        except OSError:
            pass  # The program hung up, or didn't trust the certificate.

    def answer(self, verb, line):
        if verb == "EHLO":
            offers = ["STARTTLS"] if self.server.tls and not self.is_encrypted else []
            offers += ["AUTH PLAIN"] if self.server.login else []
            offers += ["PIPELINING"] if self.server.offers_pipelining else []
            self.reply("".join(f"250-{offer}\r\n" for offer in ["relay", *offers]) + "250 HELP")
        elif verb == "STARTTLS":
            self.reply("220 go on")
            self.request = self.server.tls.wrap_socket(self.request, server_side=True)
            self.lines, self.is_encrypted = self.request.makefile("rb"), True
        elif verb == "AUTH":
            login = tuple(base64.b64decode(line.split()[2]).decode().split("\0")[1:])
            self.server.logins.append(login)
            self.may_send = login == self.server.login
            self.reply("235 welcome" if self.may_send else "535 5.7.8 wrong password")
        elif not self.may_send:
            self.send_refusal("530 5.7.0 log in first")
        elif verb == "DATA":
            if self.recipient is None:
                self.reply("554 5.5.1 no valid recipients")
            elif not self.refuse("DATA"):
                self.receive_mail()
        elif verb == "RCPT":
            self.recipient = line.split("<")[1].split(">")[0]
            if not self.refuse("RCPT"):
                self.reply("250 ok")
        else:
            self.reply("250 ok")

    def refuse(self, line):
        """Refuses the recipient if this is the line to do that at, and returns whether it did."""
        if line != self.server.refuses_at or self.recipient not in self.server.refusals:
            return False
        self.send_refusal(self.server.refusals[self.recipient])
        self.recipient = None
        return True

    def send_refusal(self, text):
        self.reply(text)
        if self.server.hangs_up:
            self.request.shutdown(socket.SHUT_WR)

    def receive_mail(self):
        self.reply("354 go on")
        lines = []
        for line in self.lines:
            if line != b".\r\n":
                lines.append(line.removeprefix(b"."))
            elif self.refuse("."):
                return
            elif self.recipient in self.server.deferring:
                return self.reply("451 try later")
            else:
                self.server.accepted.append((self.recipient, b"".join(lines)))
                reply = self.server.on_accepted(self.recipient)
                return self.reply(reply) if reply else self.request.shutdown(socket.SHUT_RDWR)

    def reply(self, text):
        self.request.sendall(text.encode() + b"\r\n")
