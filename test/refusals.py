#!/usr/bin/env python3
"""Has a relay refuse the built server's notices in many ways. It needs PROGRAM and PORT."""
import collections
import itertools

from relay import confirm, running_relay, wait_for_mail
from service import (
    Server, add_office, book, close_all, daily_hours, free_times, lift, log_in, news_of, open_hours,
    sign_up, wait_until,
)

# A refusal of the address or the message is final, unless it may be the service's own fault. Only
# its code and the status that its text begins with decide that.
FINAL = [
    "550 ",
    "550 no",
    "550 no such user",
    "550 5.1.1 no",
    "550 5.1.1 no such user",
    "550 5.1.6 no",
    "550 5.1.9 no",
    "552 5.2.2 Mailbox full",
    "550 5.2.7 no",
    "550 5.6.8 no",
    # These only look like a status that's tried again, or don't begin with it.
    "550 5.1.70 no",
    "550 5.1.80",
    "550 5.70.1 no",
    "550 5.7 no",
    "550 5.7. no",
    "550 15.7.1 no",
    "550 5.1.1 see 5.7.1",
    "550 see 5.7.1",
    "554-sorry\r\n554 5.7.1 no",
]
RETRIED = [
    "451 later",
    "530 5.7.0 log in first",
    "530 Authentication required",
    "550 5.1.7 no",
    "550 5.1.8",
    "550 5.1.8 <a@example.com>: Sender address rejected: Domain not found",
    "550 5.7.0 no",
    "550 5.7.1 Authentication required",
    "550 5.7.26: no",
    "550 5.7.606 no",
    "554 5.7.1 Client host rejected",
    "554 5.7.1 Rejected",
    "554-5.7.1 no\r\n554 sorry",
]

# A refusal of the connection or the sender is never final.
BEFORE_RECIPIENT = {"greeting": "554 no service", "MAIL": "550 not from you"}

# The relay gives this answer to the citizen's notice, so that many answers can be tried at once.
Case = collections.namedtuple("Case", "citizen address answer is_final")


def new_cases(relay, office):
    """Each answer is given to an address that needs SMTPUTF8, and to one that doesn't."""
    cases, places = [], free_times(office)
    for number, (answer, name) in enumerate(itertools.product(FINAL + RETRIED, ["jüri", "ann"])):
        citizen, address = sign_up(number), f"{name}{number}@example.com"
        book(citizen, places[number], ["Mari"])
        confirm(relay, citizen, address)
        cases.append(Case(citizen, address, answer, is_final=answer in FINAL))
    return cases


def check_refusals(relay, admin, office, step, cases):
    """A final refusal fails that notice alone. Any other waits until the relay is mended."""
    keys = {case: (step, None if step in BEFORE_RECIPIENT else case.address) for case in cases}
    relay.tries.clear()
    relay.answers = {key: case.answer for case, key in keys.items()}
    closure = close_all(admin, office)
    first_tries = collections.Counter(keys.values())
    for case, key in keys.items():
        wait_until(
            f"a failure or a second try after {case.answer!r} at {step}",
            lambda: relay.tries[key] > first_tries[key]
            or news_of(case.citizen)["mail"] != "waiting",
        )
        expected = "failed" if case.is_final else "waiting"
        assert news_of(case.citizen)["mail"] == expected, (step, case.answer)

    relay.answers = {}
    for case in cases:
        wait_for_mail(case.citizen, "failed" if case.is_final else "sent")
    lift(admin, closure)
    for case in cases:
        wait_for_mail(case.citizen, "sent")
        mails = relay.mails.pop(case.address)
        assert len(mails) == (1 if case.is_final else 2), (step, case.answer)


if __name__ == "__main__":
    with running_relay() as relay, Server():
        admin = log_in("admin")
        office, counter = add_office(admin)
        slot_count = open_hours(admin, counter, daily_hours(3, 5, "17:00"))
        wait_until("the hours to be public", lambda: len(free_times(office)) == slot_count)
        cases = new_cases(relay, office)
        for step in ["RCPT", "DATA", "message"]:
            check_refusals(relay, admin, office, step, cases)
        for step, answer in BEFORE_RECIPIENT.items():
            alike = [case._replace(answer=answer, is_final=False) for case in cases]
            check_refusals(relay, admin, office, step, alike)
