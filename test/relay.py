"""Helpers for the scripts about mail: a relay on real sockets, which can be slow or refuse."""
import collections
import contextlib
import email
import email.policy
import os
import re
import socketserver
import threading

from service import call, news_of, wait_until


class Relay(socketserver.ThreadingTCPServer):
    allow_reuse_address = daemon_threads = True
    request_queue_size = 128

    def __init__(self, port):
        super().__init__(("127.0.0.1", port), Session)
        self.mails = collections.defaultdict(list)  # the texts that each address has had
        # These two are by step and recipient, who is None until the relay has been told.
        self.answers = {}  # in place of the usual ones
        self.tries = collections.Counter()
        self.is_quick = threading.Event()  # Unless it's set, DATA isn't answered.
        self.is_quick.set()
        self.lock = threading.Lock()  # for tries

    def tries_at(self, step):
        with self.lock:
            return sum(count for (reached, _), count in self.tries.items() if reached == step)


class Session(socketserver.StreamRequestHandler):
    to = None

    def answer(self, step, usual):
        text, is_quick = self.server.answers.get((step, self.to), usual), self.server.is_quick
        with self.server.lock:
            self.server.tries[step, self.to] += 1
        if step == "DATA":
            is_quick.wait()
        self.wfile.write(f"{text}\r\n".encode())
        return text == usual

    def read_message(self):
        message = b""
        for line in self.rfile:
            if line == b".\r\n":
                if ("message", self.to) not in self.server.answers:
                    parsed = email.message_from_bytes(message, policy=email.policy.default)
                    self.server.mails[self.to].append(parsed.get_content())
                return self.answer("message", "250 taken")
            message += line

    def handle(self):
        with contextlib.suppress(ConnectionError):
            self.answer("greeting", "220 relay")
            for line in self.rfile:
                step = line[:4].decode()
                if step == "RCPT":
                    self.to = re.search("<(.*)>", line.decode())[1]
                if step == "DATA":
                    if self.answer(step, "354 go on"):
                        self.read_message()
                else:
                    self.answer(step, "250-relay\r\n250 SMTPUTF8" if step == "EHLO" else "250 ok")


@contextlib.contextmanager
def running_relay():
    port = int(os.environ["PORT"]) + 1
    os.environ |= {"SMTP": f"127.0.0.1:{port}", "MAIL_FROM": "agency@example.com", "MAIL_GAP": "0"}
    with Relay(port) as relay:
        threading.Thread(target=relay.serve_forever, daemon=True).start()
        yield relay
        relay.shutdown()


def confirm(relay, citizen, address):
    call(citizen, "PUT", "/me/contact", {"email": address, "phone": "õ" * 30})
    wait_until("the code", lambda: relay.mails[address])
    code = re.search(r"\d{6}", relay.mails[address].pop())[0]
    assert call(citizen, "POST", "/me/contact/confirm", {"code": code})["confirmed"]


def wait_for_mail(citizen, status):
    wait_until(f"the notice to be {status}", lambda: news_of(citizen)["mail"] == status)
