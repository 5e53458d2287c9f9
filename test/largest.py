#!/usr/bin/env python3
"""Gives the built server its largest inputs, and times them. It needs PROGRAM and PORT."""
import concurrent.futures
import os
import time

from service import (
    MOST_HOURS, MOST_SLOTS, Server, add_office, all_pages, book, call, close_all, daily_hours, day,
    free_times, lift, log_in, open_hours, open_most_hours, sign_up, start_of, timed,
    wait_for_last_day, wait_until,
)


def write_until(admin, office, condition):
    """Makes one write after another until the condition is true, and returns their times."""
    waits, is_done = [], False
    while not is_done:
        assert sum(waits) < 60, "the matching didn't finish"
        began = time.monotonic()
        call(admin, "PUT", f"/offices/{office}", {"name": f"Tartu {len(waits)}"}, 204)
        is_done = condition()
        waits.append(time.monotonic() - began)
    return waits


def check_long_chain(citizen_count):
    """One cancellation moves everyone else up, though the server is killed as it begins to."""
    with Server():
        admin = log_in("admin")
        office, counter = add_office(admin)
        open_most_hours(admin, office, counter)
        places = list(all_pages(None, f"/offices/{office}/times", "times"))[:citizen_count]
        with concurrent.futures.ThreadPoolExecutor(4) as pool:
            citizens = list(pool.map(sign_up, range(citizen_count)))
        wants = {"offices": [office], "notice_hours": 1}
        with timed(f"{citizen_count} bookings and requests"):
            for citizen, place in zip(citizens, places):
                book(citizen, place, ["Mari"])
                call(citizen, "PUT", "/appointment/request", wants)
        call(citizens[0], "DELETE", "/appointment", status=204)

    with Server():
        with timed("the rest of the chain"):
            wait_until("the chain to end", lambda: free_times(office)[:1] == [places[-1]])
        assert [start_of(one) for one in citizens[1:]] == [one["start"] for one in places[:-1]]
        [chain] = all_pages(admin, "/chains", "chains")
        moves = all_pages(admin, f"/chains/{chain['id']}", "moves")
        assert [move["to"] for move in moves] == places[:-1]

        with timed("closing and reopening it all"):
            closure = close_all(admin, office)
            assert not free_times(office)
            lift(admin, closure)
            wait_for_last_day(office)
        check_largest_removal(admin, office, counter, citizens[1:])


def check_largest_removal(admin, office, counter, citizens):
    """All the counter's hours are removed from under its citizens, and then opened again."""
    starts = [start_of(one) for one in citizens]
    with timed("removing it all"):
        removed = call(admin, "POST", f"/counters/{counter}/hours/remove", MOST_HOURS)
    assert removed == {"slots_removed": MOST_SLOTS, "appointments_kept": len(citizens)}
    assert not free_times(office)
    with timed("opening it again"):
        assert open_hours(admin, counter, MOST_HOURS) == MOST_SLOTS
    wait_for_last_day(office)
    assert [start_of(one) for one in citizens] == starts


def check_most_closures():
    """The rules compare each slot that a change closes or reopens with its office's closures."""
    with Server():
        admin = log_in("admin")
        office, counter = add_office(admin)
        open_most_hours(admin, office, counter)
        path = f"/offices/{office}/closures"
        night = {"start": f"{day(2)}T00:00:00Z", "end": f"{day(2)}T00:15:00Z", "reason": "Drill"}
        for _ in range(999):
            call(admin, "POST", path, night, 201)
        with timed("closing and reopening it all, beside 999 other closures"):
            closed = call(admin, "POST", path, night | {"end": "9999-01-01T00:00:00Z"}, 201)
            assert not free_times(office)
            lift(admin, closed["id"])
            wait_for_last_day(office)


def check_pause(admin, citizen, wants, earlier, later):
    """The household replaces its closed time, and is only moved back once it has asked again."""
    office = earlier["office"]
    closure = {"start": earlier["start"], "end": later["start"], "reason": "Flood"}
    closed = call(admin, "POST", f"/offices/{office}/closures", closure, 201)
    wait_until("the later time", lambda: free_times(office, "people=16") == [later])
    booking = {"counter": later["counter"], "start": later["start"], "people": ["n" * 200] * 16}
    with timed("pausing the widest request"):
        assert call(citizen, "PUT", "/appointment", booking)["request"]["paused"]
        lift(admin, closed["id"])
        wait_until("the earlier time", lambda: free_times(office, "people=16") == [earlier])
    assert start_of(citizen) == later["start"]
    with timed("resuming it"):
        assert not call(citizen, "PUT", "/appointment/request", wants)["paused"]
        wait_until("the move back", lambda: start_of(citizen) == earlier["start"])


def check_widest_search(office_count):
    """The largest household searches offices in which only the very last day has room for it."""
    with Server() as process:
        admin, citizen = log_in("admin"), log_in("citizen0")
        with timed(f"opening {office_count} offices"):
            offices = [add_office(admin) for _ in range(office_count)]
            for office, counter in offices:
                open_most_hours(admin, office, counter)
        office, counter = offices[-1]
        open_hours(admin, counter, daily_hours(669, 670, "13:00"))
        wait_until("the two longer days", lambda: len(free_times(office, "people=16")) == 2)
        earlier, later = free_times(office, "people=16")
        book(citizen, later, ["n" * 200] * 16)
        wants = {"offices": [one for one, _ in offices], "notice_hours": 0}
        with timed("the widest search"):
            call(citizen, "PUT", "/appointment/request", wants)
            waits = write_until(admin, office, lambda: start_of(citizen) == earlier["start"])
        assert max(waits) < 0.75 * sum(waits), f"a write waited for the whole search: {waits}"
        check_pause(admin, citizen, wants, earlier, later)
        process.terminate()
        assert process.wait(30) == 0


if __name__ == "__main__":
    check_long_chain(int(os.environ.get("CITIZENS", 300)))
    check_most_closures()
    check_widest_search(int(os.environ.get("OFFICES", 50)))
