"""Helpers for the scripts, which start the built server and call its routes."""
import contextlib
import datetime
import http.client
import json
import os
import subprocess
import time


class Server:
    def __enter__(self):
        admin = {"ADMIN_NAME": "admin", "ADMIN_PASSWORD": "admin pass phrase"}
        self.process = subprocess.Popen(
            [os.environ["PROGRAM"]], env=os.environ | admin, stdout=subprocess.PIPE
        )
        assert self.process.stdout.readline(), "the server didn't start"
        return self.process

    def __exit__(self, *_):
        self.process.kill()
        self.process.wait()


def call(token, method, path, body=None, status=200, source=None):
    # A port that's bound by hand can't be reused for a minute, so a large run would use them all.
    address = (source, 0) if source else None
    connection = http.client.HTTPConnection(
        "127.0.0.1", int(os.environ["PORT"]), timeout=60, source_address=address
    )
    headers = {"content-type": "application/json"}
    if token:
        headers["authorization"] = f"Bearer {token}"
    connection.request(method, path, None if body is None else json.dumps(body), headers)
    response = connection.getresponse()
    text = response.read()
    connection.close()
    assert response.status == status, (method, path, response.status, text)
    return json.loads(text) if text else None


def log_in(name):
    return call(None, "POST", "/login", {"name": name, "password": f"{name} pass phrase"})["token"]


def sign_up(number):
    login = {"name": f"citizen{number}", "password": f"citizen{number} pass phrase"}
    # The server limits the sign-ups from each address.
    return call(None, "POST", "/join", login, source=f"127.0.0.{1 + number // 500}")["token"]


def all_pages(token, path, field):
    cursor = ""
    while cursor is not None:
        page = call(token, "GET", f"{path}?limit=500&cursor={cursor}")
        yield from page[field]
        cursor = page.get("next")


def wait_until(awaited, condition):
    deadline = time.monotonic() + 60
    while not condition():
        assert time.monotonic() < deadline, f"waited a minute for {awaited}"
        time.sleep(0.01)


@contextlib.contextmanager
def timed(what):
    began = time.monotonic()
    yield
    print(f"{what}: {time.monotonic() - began:.2f} s", flush=True)


def day(ahead):
    return str(datetime.date.today() + datetime.timedelta(ahead))


def free_times(office, query=""):
    return call(None, "GET", f"/offices/{office}/times?{query}")["times"]


def start_of(citizen):
    return call(citizen, "GET", "/appointment")["start"]


def daily_hours(first, last, closes):
    hours = {"first_day": day(first), "last_day": day(last), "opens": "09:00", "closes": closes}
    return hours | {"weekdays": ["mon", "tue", "wed", "thu", "fri", "sat", "sun"]}


# Nearly the most that one call may open, in days just too short for the largest household.
MOST_HOURS, MOST_SLOTS = daily_hours(3, 668, "12:45"), 9990


def add_office(admin):
    """Returns the ids of a new office and its one counter."""
    office = call(admin, "POST", "/offices", {"name": "Tartu"}, 201)["id"]
    counter = call(admin, "POST", f"/offices/{office}/counters", {"name": "1"}, 201)["id"]
    return office, counter


def open_hours(admin, counter, hours):
    return call(admin, "POST", f"/counters/{counter}/hours", hours)["slots_added"]


def open_most_hours(admin, office, counter):
    assert open_hours(admin, counter, MOST_HOURS) == MOST_SLOTS
    wait_for_last_day(office)


def wait_for_last_day(office):
    """Time is made public in order, so this waits for the matching of all of MOST_HOURS."""
    query = f"first_day={MOST_HOURS['last_day']}"
    wait_until("the last day to be public", lambda: free_times(office, query))


def book(citizen, place, people):
    booking = {"counter": place["counter"], "start": place["start"], "people": people}
    call(citizen, "POST", "/appointment", booking, 201)


def close_all(admin, office, reason="Flood"):
    closure = {"start": f"{day(1)}T00:00:00Z", "end": "9999-01-01T00:00:00Z", "reason": reason}
    return call(admin, "POST", f"/offices/{office}/closures", closure, 201)["id"]


def lift(admin, closure):
    call(admin, "DELETE", f"/closures/{closure}", status=204)


def news_of(citizen):
    return call(citizen, "GET", "/appointment")["news"]
