# Earlier appointments

An HTTP service that moves citizens into earlier government appointments as cancellations appear.

A citizen books any free time, for themselves or a household, and leaves a standing request. Time that opens is held back from the public and goes to the longest-waiting request that fits. The time that this leaves is offered in the same way, and each such chain of moves is recorded. Each person is seen for 15 minutes, and days and hours are Estonian. NOTES.md has the finer rules and the open questions.

## Running it

    stet build
    ADMIN_NAME=admin ADMIN_PASSWORD='a long admin phrase' tmp/main

It listens on `HOST` and `PORT` (127.0.0.1:8080), and saves to the folder `DATA` (data). In this session, Ann's household is moved up when an earlier day opens:

```sh
api() { curl -s -X "$2" "127.0.0.1:8080$3" ${1:+-H "Authorization: Bearer $1"} ${4:+--json "$4"}; echo; }
field() { python3 -c "import json, sys; print(json.load(sys.stdin)$1)"; }
open_day() {
  day=$(date -d "$1" +%F)
  api "$admin" POST "/counters/$counter/hours" \
    '{"first_day":"'$day'","last_day":"'$day'","opens":"09:00","closes":"17:00"}'
}

admin=$(api "" POST /login '{"name":"admin","password":"a long admin phrase"}' | field '["token"]')
office=$(api "$admin" POST /offices '{"name":"Tartu"}' | field '["id"]')
counter=$(api "$admin" POST "/offices/$office/counters" '{"name":"1"}' | field '["id"]')
open_day 'next monday + 4 weeks'; sleep 1

ann=$(api "" POST /join '{"name":"ann","password":"a long phrase"}' | field '["token"]')
start=$(api "" GET "/offices/$office/times?people=2" | field '["times"][0]["start"]')
api "$ann" POST /appointment '{"counter":"'$counter'","start":"'$start'","people":["Ann","Jaan"]}'
api "$ann" PUT /appointment/request '{"offices":["'$office'"],"notice_hours":24}'

open_day 'next monday + 1 week'; sleep 1
api "$ann" GET /appointment
api "$ann" GET /appointment/moves
```

## Routes
Bodies are JSON, and a field in brackets is optional. A time is RFC 3339, on a quarter hour. Lists of times, appointments, chains and moves take `limit` and `cursor`, and return the next cursor as `next`. A write to an appointment or an office may carry an `idempotency-key` header.

| Who | Route | Takes |
|-|-|-|
| Anyone | `POST /join`, `POST /login` | name, password |
| | `GET /offices`, `GET /healthz` | |
| | `GET /offices/:office/times` | [people], [first_day] |
| Citizen | `GET`, `DELETE /appointment` | |
| | `POST /appointment` to book, `PUT` to rebook | counter, start, people |
| | `PUT /appointment/request` | offices, notice_hours, [weekdays], [first_day], [last_day], [min_gain_hours], [later_if_closed] |
| | `DELETE /appointment/request`, `GET /appointment/moves` | |
| | `POST /logout`, `DELETE /me` | to delete after ten minutes, password |
| Clerk | `POST /offices`, `PUT /offices/:office` | name |
| | `POST /offices/:office/counters`, `PUT /counters/:counter` | name |
| | `POST /counters/:counter/hours` | first_day, last_day, opens, closes, [weekdays] |
| | `POST /offices/:office/closures` | start, end, reason, [counter] |
| | `GET /offices/:office/closures`, `DELETE /closures/:id` | |
| | `GET /offices/:office/appointments` | [day], [status] |
| | `GET /chains`, `GET /chains/:id` | |
| Admin | `PUT`, `DELETE /clerks/:name` | |

- Weekdays are `"mon"` to `"sun"`. Hours default to Monday to Friday, and a request to every day.
- `min_gain_hours` is how much earlier a time has to be, to be worth a move.
- An appointment's status is `booked`, `closed` or `past`. A closure doesn't cancel one. It's only moved to a later time if its request says `later_if_closed`.

The limits are 16 people in a household, 50 offices in a request, and 60 bookings and requests an hour for each citizen. There may be 200 offices, each with 100 counters and 1,000 closures. Hours go up to two years ahead, and one call opens or closes up to 10,000 quarter hours.

## What's proved, and what isn't
**Proved,** taking the store at its word:
- After any change, by any route or job, each appointment has one unbroken run of time at one counter. Nobody else has any of that time, and its citizen has no other.
- A move leaves the citizen with an appointment at the new place, for as many people and with the same request. It changes nobody else's appointment.
- The test of whether a time is preferred accepts exactly those with a listed office, an allowed day, enough notice and enough gain. It never accepts one that has begun, nor one that isn't earlier unless the appointment is closed and its request allows that. Working out a time's Estonian date and weekday is only tested.
- Saved names are read through just two functions, one for their own citizen and one for a clerk.

**Checked on every change,** which is refused otherwise:
- An automatic move passes that test, and goes to time that isn't closed.
- Whoever was moved has a record of the move to their new time, and no record is edited or removed.
- Only clerks change offices, counters, hours and closures, apart from the forgetting of what's past.

**Only tested:**
- The longest-waiting request that fits goes first, and no time becomes public while a request could use it. A plain model judges each step of thousands of random events.
- A chain runs to its end and is recorded once, through races, crashes and disk faults.
- No route shows one citizen another's data.

On the built server, a chain of 5,000 moves took 5 s, during which other writes go on between its batches. The widest search, of 500,000 free quarter hours, took 0.3 s.
