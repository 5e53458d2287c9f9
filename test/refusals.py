#!/usr/bin/env python3
"""Has a relay refuse the built server's notices with each status. It needs PROGRAM and PORT."""
import itertools

from relay import confirm, running_relay, wait_for_mail
from service import (
    Server, add_office, book, call, free_times, lift, log_in, news_of, open_most_hours, sign_up,
    wait_until,
)


def close_own(admin, office, citizen):
    shown = call(citizen, "GET", "/appointment")
    closure = {"start": shown["start"], "end": shown["end"], "reason": "Flood"}
    return call(admin, "POST", f"/offices/{office}/closures", closure, 201)["id"]


def check_statuses(relay, admin, office, citizen):
    """At each step where a refusal can be final, only the status that it begins with decides."""
    retried = ["5.1.7 no", "5.1.8", "5.7.0 no", "5.7.26: no", "5.7.606 no"]
    final = ["5.1.1 no", "5.1.6 no", "5.1.9 no", "5.1.70 no", "5.1.80", "5.2.7 no", "5.6.8 no"]
    final += ["5.70.1 no", "5.7 no", "5.7. no", "15.7.1 no", "5.1.1 see 5.7.1", "see 5.7.1", ""]
    answers = [(f"550 {text}", "sent") for text in retried]
    answers += [(f"550 {text}", "failed") for text in final]
    answers += [("554-5.7.1 no\r\n554 sorry", "sent"), ("554-sorry\r\n554 5.7.1 no", "failed")]
    for step, (answer, outcome) in itertools.product(["RCPT", "DATA", "message"], answers):
        relay.answers, tries = {step: answer}, relay.steps[step]
        closure = close_own(admin, office, citizen)
        wait_until("a try", lambda: relay.steps[step] > tries)
        relay.answers = {}
        wait_until("the outcome", lambda: news_of(citizen)["mail"] != "waiting")
        assert news_of(citizen)["mail"] == outcome, (step, answer)
        lift(admin, closure)
        wait_for_mail(citizen, "sent")


if __name__ == "__main__":
    with running_relay() as relay, Server():
        admin, citizen = log_in("admin"), sign_up(0)
        office, counter = add_office(admin)
        open_most_hours(admin, office, counter)
        book(citizen, free_times(office)[0], ["Ann"])
        confirm(relay, citizen, "ann@example.com")
        check_statuses(relay, admin, office, citizen)
