#!/usr/bin/env python3
"""Has the built server mail a relay over real sockets. It needs PROGRAM and PORT."""
import collections
import concurrent.futures
import contextlib
import email
import email.policy
import os
import re
import socketserver
import threading
import time

from run import Server, add_office, all_pages, book, call, day, log_in, sign_up, timed, wait_until


class Relay(socketserver.ThreadingTCPServer):
    allow_reuse_address = daemon_threads = True
    request_queue_size = 128

    def __init__(self, port):
        super().__init__(("127.0.0.1", port), Session)
        self.mails = collections.defaultdict(list)  # the texts that each address has had
        self.answers = {}  # by step, in place of the usual ones
        self.steps = collections.Counter()
        self.is_quick = threading.Event()  # Unless it's set, DATA isn't answered.
        self.is_quick.set()


class Session(socketserver.StreamRequestHandler):
    def answer(self, step, usual):
        text, is_quick = self.server.answers.get(step, usual), self.server.is_quick
        self.server.steps[step] += 1
        if step == "DATA":
            is_quick.wait()
        self.wfile.write(f"{text}\r\n".encode())
        return text == usual

    def read_message(self, to):
        message = b""
        for line in self.rfile:
            if line == b".\r\n":
                if "message" not in self.server.answers:
                    parsed = email.message_from_bytes(message, policy=email.policy.default)
                    self.server.mails[to].append(parsed.get_content())
                return self.answer("message", "250 taken")
            message += line

    def handle(self):
        with contextlib.suppress(ConnectionError):
            self.answer("greeting", "220 relay")
            for line in self.rfile:
                step = line[:4].decode()
                if step == "RCPT":
                    to = re.search("<(.*)>", line.decode())[1]
                if step == "DATA":
                    if self.answer(step, "354 go on"):
                        self.read_message(to)
                else:
                    self.answer(step, "250-relay\r\n250 SMTPUTF8" if step == "EHLO" else "250 ok")


@contextlib.contextmanager
def running_relay():
    port = int(os.environ["PORT"]) + 1
    os.environ |= {"SMTP": f"127.0.0.1:{port}", "MAIL_FROM": "agency@example.com", "MAIL_GAP": "0"}
    with Relay(port) as relay:
        threading.Thread(target=relay.serve_forever, daemon=True).start()
        yield relay
        relay.shutdown()


def confirm(relay, citizen, address):
    call(citizen, "PUT", "/me/contact", {"email": address, "phone": "õ" * 30})
    wait_until(lambda: relay.mails[address])
    code = re.search(r"\d{6}", relay.mails[address].pop())[0]
    assert call(citizen, "POST", "/me/contact/confirm", {"code": code})["confirmed"]


def close_all(admin, office, reason="Flood"):
    closure = {"start": f"{day(1)}T00:00:00Z", "end": "9999-01-01T00:00:00Z", "reason": reason}
    return call(admin, "POST", f"/offices/{office}/closures", closure, 201)["id"]


def lift(admin, closure):
    call(admin, "DELETE", f"/closures/{closure}", status=204)


def news_of(citizen):
    return call(citizen, "GET", "/appointment")["news"]


def check_refusals(relay, admin, office, citizen, address):
    """A notice fails if the relay refuses it, and waits if the relay refuses the service."""
    for step, answer, is_final in [
        ("RCPT", "550 5.1.1 no such user", True),
        ("RCPT", "552 5.2.2 Mailbox full", True),
        ("RCPT", "550 no such user", True),
        ("message", "550 no", True),
        ("message", "451 later", False),
        ("RCPT", "530 5.7.0 log in first", False),
        ("RCPT", "530 Authentication required", False),
        ("RCPT", "550 5.7.1 Authentication required", False),
        ("RCPT", "550 5.1.8 <a@example.com>: Sender address rejected: Domain not found", False),
        ("RCPT", "554 5.7.1 Client host rejected", False),
        ("message", "554 5.7.1 Rejected", False),
        ("MAIL", "550 not from you", False),
        ("greeting", "554 no service", False),
    ]:
        relay.answers, tries = {step: answer}, relay.steps[step]
        closure = close_all(admin, office)
        if is_final:
            wait_until(lambda: news_of(citizen)["mail"] == "failed")
        else:
            wait_until(
                lambda: relay.steps[step] >= tries + 2 or news_of(citizen)["mail"] != "waiting"
            )
            assert news_of(citizen)["mail"] == "waiting", answer
        relay.answers = {}
        wait_until(lambda: news_of(citizen)["mail"] == ("failed" if is_final else "sent"))
        lift(admin, closure)
        wait_until(lambda: news_of(citizen)["mail"] == "sent")
        assert len(relay.mails.pop(address)) == (1 if is_final else 2), answer


@contextlib.contextmanager
def slow_start(relay, begin):
    """Holds a mail at DATA while the block runs."""
    relay.is_quick = threading.Event()
    tries = relay.steps["DATA"]
    begun = begin()
    wait_until(lambda: relay.steps["DATA"] > tries)
    yield begun
    relay.is_quick.set()


def check_last_moment(relay, admin, office, citizen, address):
    """A mail that's out of date by the time that a slow relay is ready for it is withdrawn."""
    relay.mails.clear()
    with slow_start(relay, lambda: close_all(admin, office)) as closure:
        lift(admin, closure)
    wait_until(lambda: news_of(citizen)["mail"] == "sent")
    [text] = relay.mails.pop(address)
    assert "reopened" in text

    with slow_start(relay, lambda: close_all(admin, office)) as closure:
        call(citizen, "POST", "/appointment/seen", {"id": news_of(citizen)["id"]})
    with slow_start(relay, lambda: lift(admin, closure)):
        call(citizen, "PUT", "/me/contact", {})
    with slow_start(relay, lambda: call(citizen, "PUT", "/me/contact", {"email": address})):
        call(citizen, "PUT", "/me/contact", {})
    time.sleep(0.5)
    assert not relay.mails, relay.mails


def check_one_citizen(relay):
    with Server():
        admin, citizen, address = log_in("admin"), sign_up(0), "jüri@example.com"
        office, _ = add_office(admin)
        book(citizen, next(all_pages(None, f"/offices/{office}/times", "times")), ["Jüri"])
        confirm(relay, citizen, address)
        check_refusals(relay, admin, office, citizen, address)
        check_last_moment(relay, admin, office, citizen, address)


def check_mended_relay(relay):
    """A notice and a code outlast a relay that's set up wrongly, and a restart."""
    with Server():
        admin, citizen, other = log_in("admin"), log_in("citizen0"), "admin@example.com"
        confirm(relay, citizen, "ann@example.com")
        wait_until(lambda: news_of(citizen)["mail"] == "sent")
        relay.mails.clear()
        relay.answers, tries = {"RCPT": "550 5.7.1 Authentication required"}, relay.steps["RCPT"]
        close_all(admin, call(citizen, "GET", "/appointment")["office"])
        call(admin, "PUT", "/me/contact", {"email": other})
        wait_until(lambda: relay.steps["RCPT"] >= tries + 4)
        assert news_of(citizen)["mail"] == "waiting"

    relay.answers = {}
    with Server():
        wait_until(lambda: news_of(citizen)["mail"] == "sent" and relay.mails[other])
        assert len(relay.mails["ann@example.com"]) == len(relay.mails[other]) == 1


def check_many_notices(relay, citizen_count):
    """One closure is mailed to everyone, though the relay hangs and the server is killed. Its
    reason is the longest, and has lines that would end a message if they weren't escaped."""
    numbers, reason = range(1, citizen_count + 1), "õ" * 96 + "\n.\n\0\r."
    with Server():
        admin = log_in("admin")
        office, _ = add_office(admin)
        places = list(all_pages(None, f"/offices/{office}/times", "times"))
        with concurrent.futures.ThreadPoolExecutor(4) as pool:
            for number, citizen in zip(numbers, pool.map(sign_up, numbers)):
                book(citizen, places[number - 1], ["Mari"])
                confirm(relay, citizen, f"{number}@example.com")
        relay.is_quick.clear()
        tries = relay.steps["DATA"]
        with timed(f"closing {citizen_count} appointments"):
            close_all(admin, office, reason)
        # The tries that hang don't keep the others from beginning.
        wait_until(lambda: relay.steps["DATA"] >= tries + min(citizen_count, 100))

    relay.is_quick.set()
    with Server():
        with timed("their notices"):
            wait_until(lambda: all(relay.mails[f"{number}@example.com"] for number in numbers))
        for number in numbers:
            [text] = relay.mails[f"{number}@example.com"]
            assert "õ" * 96 in text and "book another" in text


if __name__ == "__main__":
    with running_relay() as relay:
        check_one_citizen(relay)
        check_mended_relay(relay)
        check_many_notices(relay, int(os.environ.get("CITIZENS", 120)))
