"""A small SMTP relay on the loopback address, for the scripts in this folder."""
import email
import email.policy
import socketserver
import threading


class Relay(socketserver.ThreadingTCPServer):
    daemon_threads = True

    def __init__(self):
        super().__init__(("127.0.0.1", 0), Session)
        self.address = "127.0.0.1:%d" % self.server_address[1]
        self.connections = 0
        self.accepted = []  # (recipient, bytes)
        self.deferring = set()  # recipients whose mail is deferred once all of it has arrived
        threading.Thread(target=self.serve_forever, daemon=True).start()

    def recipients(self):
        return [recipient for recipient, _ in self.accepted]

    def mail_to(self, wanted):
        [data] = [data for recipient, data in self.accepted if recipient == wanted]
        return email.message_from_bytes(data, policy=email.policy.default)


class Session(socketserver.StreamRequestHandler):
    def handle(self):
        self.server.connections += 1
        self.reply("220 ready")
        for line in self.rfile:
            if line.startswith(b"RCPT"):
                self.recipient = line.decode().split("<")[1].split(">")[0]
            if line.startswith(b"QUIT"):
                return
            if line.startswith(b"DATA"):
                self.receive_mail()
            else:
                self.reply("250 ok")

    def receive_mail(self):
        self.reply("354 go on")
        lines = []
        for line in self.rfile:
            if line != b".\r\n":
                lines.append(line.removeprefix(b"."))
            elif self.recipient in self.server.deferring:
                return self.reply("451 try later")
            else:
                self.server.accepted.append((self.recipient, b"".join(lines)))
                return self.reply("250 queued")

    def reply(self, text):
        self.wfile.write(text.encode() + b"\r\n")
