#!/usr/bin/env python3
"""Has the built server mail a slow or broken relay, through kills. It needs PROGRAM and PORT."""
import concurrent.futures
import contextlib
import os
import threading
import time

from relay import confirm, running_relay, wait_for_mail
from service import (
    Server, add_office, all_pages, book, call, close_all, lift, log_in, news_of, open_most_hours,
    sign_up, timed, wait_until,
)


@contextlib.contextmanager
def slow_start(relay, begin):
    """Holds a mail at DATA while the block runs."""
    relay.is_quick = threading.Event()
    tries = relay.tries_at("DATA")
    begun = begin()
    wait_until("a mail to reach DATA", lambda: relay.tries_at("DATA") > tries)
    yield begun
    relay.is_quick.set()


def check_last_moment(relay, admin, office, citizen, address):
    """A mail that's out of date by the time that a slow relay is ready for it is withdrawn."""
    relay.mails.clear()
    with slow_start(relay, lambda: close_all(admin, office)) as closure:
        lift(admin, closure)
    wait_for_mail(citizen, "sent")
    [text] = relay.mails.pop(address)
    assert "reopened" in text

    with slow_start(relay, lambda: close_all(admin, office)) as closure:
        call(citizen, "POST", "/appointment/seen", {"id": news_of(citizen)["id"]})
    with slow_start(relay, lambda: lift(admin, closure)):
        call(citizen, "PUT", "/me/contact", {})
    with slow_start(relay, lambda: call(citizen, "PUT", "/me/contact", {"email": address})):
        call(citizen, "PUT", "/me/contact", {})
    time.sleep(0.5)
    assert not relay.mails, relay.mails


def check_one_citizen(relay):
    with Server():
        admin, citizen, address = log_in("admin"), sign_up(0), "jüri@example.com"
        office, counter = add_office(admin)
        open_most_hours(admin, office, counter)
        book(citizen, next(all_pages(None, f"/offices/{office}/times", "times")), ["Jüri"])
        confirm(relay, citizen, address)
        check_last_moment(relay, admin, office, citizen, address)


def check_mended_relay(relay):
    """A notice and a code outlast a relay that's set up wrongly, and a restart. The citizen is
    the one that check_one_citizen left with news."""
    with Server():
        admin, citizen, other = log_in("admin"), log_in("citizen0"), "admin@example.com"
        confirm(relay, citizen, "ann@example.com")
        wait_for_mail(citizen, "sent")
        relay.mails.clear()
        refused = [("RCPT", "ann@example.com"), ("RCPT", other)]
        relay.answers = dict.fromkeys(refused, "550 5.7.1 Authentication required")
        tries = relay.tries_at("RCPT")
        close_all(admin, call(citizen, "GET", "/appointment")["office"])
        call(admin, "PUT", "/me/contact", {"email": other})
        wait_until("four tries", lambda: relay.tries_at("RCPT") >= tries + 4)
        assert news_of(citizen)["mail"] == "waiting"

    relay.answers = {}
    with Server():
        wait_for_mail(citizen, "sent")
        wait_until("the code", lambda: relay.mails[other])
        assert len(relay.mails["ann@example.com"]) == len(relay.mails[other]) == 1


def check_many_notices(relay, citizen_count):
    """One closure is mailed to everyone, though the relay hangs and the server is killed. Its
    reason is the longest, and has lines that would end a message if they weren't escaped."""
    numbers, reason = range(1, citizen_count + 1), "õ" * 96 + "\n.\n\0\r."
    addresses = [f"{number}@example.com" for number in numbers]
    with Server():
        admin = log_in("admin")
        office, counter = add_office(admin)
        open_most_hours(admin, office, counter)
        places = list(all_pages(None, f"/offices/{office}/times", "times"))
        with concurrent.futures.ThreadPoolExecutor(4) as pool:
            for citizen, place, address in zip(pool.map(sign_up, numbers), places, addresses):
                book(citizen, place, ["Mari"])
                confirm(relay, citizen, address)
        relay.is_quick.clear()
        tries = relay.tries_at("DATA")
        with timed(f"closing {citizen_count} appointments"):
            close_all(admin, office, reason)
        # The tries that hang don't keep the others from beginning.
        at_once = min(citizen_count, 100)
        wait_until(f"{at_once} tries", lambda: relay.tries_at("DATA") >= tries + at_once)

    relay.is_quick.set()
    with Server():
        with timed("their notices"):
            wait_until("every notice", lambda: all(relay.mails[to] for to in addresses))
        for address in addresses:
            [text] = relay.mails[address]
            assert "õ" * 96 in text and "book another" in text


if __name__ == "__main__":
    with running_relay() as relay:
        check_one_citizen(relay)
        check_mended_relay(relay)
        check_many_notices(relay, int(os.environ.get("CITIZENS", 120)))
