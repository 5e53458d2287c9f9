#!/usr/bin/env python3
"""Drives the built server over real sockets and files. It needs PROGRAM and PORT."""
import concurrent.futures
import contextlib
import datetime
import http.client
import json
import os
import subprocess
import time


class Server:
    def __enter__(self):
        admin = {"ADMIN_NAME": "admin", "ADMIN_PASSWORD": "admin pass phrase"}
        self.process = subprocess.Popen(
            [os.environ["PROGRAM"]], env=os.environ | admin, stdout=subprocess.PIPE
        )
        assert self.process.stdout.readline(), "the server didn't start"
        return self.process

    def __exit__(self, *_):
        self.process.kill()
        self.process.wait()


def call(token, method, path, body=None, status=200, source="127.0.0.1"):
    connection = http.client.HTTPConnection(
        "127.0.0.1", int(os.environ["PORT"]), timeout=60, source_address=(source, 0)
    )
    headers = {"content-type": "application/json"}
    if token:
        headers["authorization"] = f"Bearer {token}"
    connection.request(method, path, None if body is None else json.dumps(body), headers)
    response = connection.getresponse()
    text = response.read()
    connection.close()
    assert response.status == status, (method, path, response.status, text)
    return json.loads(text) if text else None


def log_in(name):
    return call(None, "POST", "/login", {"name": name, "password": f"{name} pass phrase"})["token"]


def sign_up(number):
    login = {"name": f"citizen{number}", "password": f"citizen{number} pass phrase"}
    # The server limits the sign-ups from each address.
    return call(None, "POST", "/join", login, source=f"127.0.0.{1 + number // 500}")["token"]


def all_pages(token, path, field):
    cursor = ""
    while cursor is not None:
        page = call(token, "GET", f"{path}?limit=500&cursor={cursor}")
        yield from page[field]
        cursor = page.get("next")


def wait_until(condition):
    deadline = time.monotonic() + 60
    while not condition():
        assert time.monotonic() < deadline, "the matching didn't finish"
        time.sleep(0.01)


@contextlib.contextmanager
def timed(what):
    began = time.monotonic()
    yield
    print(f"{what}: {time.monotonic() - began:.2f} s", flush=True)


def day(ahead):
    return str(datetime.date.today() + datetime.timedelta(ahead))


def free_times(office, query=""):
    return call(None, "GET", f"/offices/{office}/times?{query}")["times"]


def start_of(citizen):
    return call(citizen, "GET", "/appointment")["start"]


def daily_hours(first, last, closes):
    hours = {"first_day": day(first), "last_day": day(last), "opens": "09:00", "closes": closes}
    return hours | {"weekdays": ["mon", "tue", "wed", "thu", "fri", "sat", "sun"]}


def open_hours(admin, counter, first, last, closes):
    hours = daily_hours(first, last, closes)
    return call(admin, "POST", f"/counters/{counter}/hours", hours)["slots_added"]


def add_office(admin):
    """Opens nearly the most that one call may, in days just too short for the largest household."""
    office = call(admin, "POST", "/offices", {"name": "Tartu"}, 201)["id"]
    counter = call(admin, "POST", f"/offices/{office}/counters", {"name": "1"}, 201)["id"]
    assert open_hours(admin, counter, 3, 668, "12:45") == 9990
    wait_until(lambda: free_times(office, f"first_day={day(668)}"))
    return office, counter


def book(citizen, place, people):
    booking = {"counter": place["counter"], "start": place["start"], "people": people}
    call(citizen, "POST", "/appointment", booking, 201)


def write_until(admin, office, condition):
    """Makes one write after another until the condition is true, and returns their times."""
    waits, is_done = [], False
    while not is_done:
        assert sum(waits) < 60, "the matching didn't finish"
        began = time.monotonic()
        call(admin, "PUT", f"/offices/{office}", {"name": f"Tartu {len(waits)}"}, 204)
        is_done = condition()
        waits.append(time.monotonic() - began)
    return waits


def check_long_chain(citizen_count):
    """One cancellation moves everyone else up, though the server is killed as it begins to."""
    with Server():
        admin = log_in("admin")
        office, counter = add_office(admin)
        places = list(all_pages(None, f"/offices/{office}/times", "times"))[:citizen_count]
        with concurrent.futures.ThreadPoolExecutor(4) as pool:
            citizens = list(pool.map(sign_up, range(citizen_count)))
        with timed(f"{citizen_count} bookings and requests"):
            for citizen, place in zip(citizens, places):
                book(citizen, place, ["Mari"])
                call(citizen, "PUT", "/appointment/request", {"offices": [office], "notice_hours": 1})
        call(citizens[0], "DELETE", "/appointment", status=204)

    with Server():
        with timed("the rest of the chain"):
            wait_until(lambda: free_times(office)[0] == places[-1])
        assert [start_of(one) for one in citizens[1:]] == [one["start"] for one in places[:-1]]
        [chain] = all_pages(admin, "/chains", "chains")
        moves = all_pages(admin, f"/chains/{chain['id']}", "moves")
        assert [move["to"] for move in moves] == places[:-1]

        closure = {"start": f"{day(1)}T00:00:00Z", "end": "9999-01-01T00:00:00Z", "reason": "Flood"}
        with timed("closing and reopening it all"):
            closed = call(admin, "POST", f"/offices/{office}/closures", closure, 201)
            assert not free_times(office)
            call(admin, "DELETE", f"/closures/{closed['id']}", status=204)
            wait_until(lambda: free_times(office, f"first_day={day(668)}"))
        check_largest_removal(admin, office, counter, citizens[1:])


def check_largest_removal(admin, office, counter, citizens):
    """All the counter's hours are removed from under its citizens, and then opened again."""
    starts = [start_of(one) for one in citizens]
    path, hours = f"/counters/{counter}/hours/remove", daily_hours(3, 668, "12:45")
    with timed("removing it all"):
        removed = call(admin, "POST", path, hours)
    assert removed == {"slots_removed": 9990, "appointments_kept": len(citizens)}
    assert not free_times(office)
    with timed("opening it again"):
        assert open_hours(admin, counter, 3, 668, "12:45") == 9990
    wait_until(lambda: free_times(office, f"first_day={day(668)}"))
    assert [start_of(one) for one in citizens] == starts


def check_most_closures():
    """The rules compare each slot that a change closes or reopens with its office's closures."""
    with Server():
        admin = log_in("admin")
        office, _ = add_office(admin)
        path = f"/offices/{office}/closures"
        night = {"start": f"{day(2)}T00:00:00Z", "end": f"{day(2)}T00:15:00Z", "reason": "Drill"}
        for _ in range(999):
            call(admin, "POST", path, night, 201)
        with timed("closing and reopening it all, beside 999 other closures"):
            closed = call(admin, "POST", path, night | {"end": "9999-01-01T00:00:00Z"}, 201)
            assert not free_times(office)
            call(admin, "DELETE", f"/closures/{closed['id']}", status=204)
            wait_until(lambda: free_times(office, f"first_day={day(668)}"))


def check_pause(admin, citizen, wants, earlier, later):
    """The household replaces its closed time, and is only moved back once it has asked again."""
    office = earlier["office"]
    closure = {"start": earlier["start"], "end": later["start"], "reason": "Flood"}
    closed = call(admin, "POST", f"/offices/{office}/closures", closure, 201)
    wait_until(lambda: free_times(office, "people=16") == [later])
    booking = {"counter": later["counter"], "start": later["start"], "people": ["n" * 200] * 16}
    with timed("pausing the widest request"):
        assert call(citizen, "PUT", "/appointment", booking)["request"]["paused"]
        call(admin, "DELETE", f"/closures/{closed['id']}", status=204)
        wait_until(lambda: free_times(office, "people=16") == [earlier])
    assert start_of(citizen) == later["start"]
    with timed("resuming it"):
        assert not call(citizen, "PUT", "/appointment/request", wants)["paused"]
        wait_until(lambda: start_of(citizen) == earlier["start"])


def check_widest_search(office_count):
    """The largest household searches offices in which only the very last day has room for it."""
    with Server() as process:
        admin, citizen = log_in("admin"), log_in("citizen0")
        with timed(f"opening {office_count} offices"):
            offices = [add_office(admin) for _ in range(office_count)]
        office, counter = offices[-1]
        open_hours(admin, counter, 669, 670, "13:00")
        wait_until(lambda: len(free_times(office, "people=16")) == 2)
        earlier, later = free_times(office, "people=16")
        book(citizen, later, ["n" * 200] * 16)
        wants = {"offices": [one for one, _ in offices], "notice_hours": 0}
        with timed("the widest search"):
            call(citizen, "PUT", "/appointment/request", wants)
            waits = write_until(admin, office, lambda: start_of(citizen) == earlier["start"])
        assert max(waits) < 0.75 * sum(waits), f"a write waited for the whole search: {waits}"
        check_pause(admin, citizen, wants, earlier, later)
        process.terminate()
        assert process.wait(30) == 0


if __name__ == "__main__":
    check_long_chain(int(os.environ.get("CITIZENS", 300)))
    check_most_closures()
    check_widest_search(int(os.environ.get("OFFICES", 50)))
