# Earlier appointments

This HTTP service moves citizens into earlier government appointments as cancellations appear, so that nobody has to keep refreshing the calendar.

A citizen books any free time, for themselves or a household, and leaves a *standing request* that says which earlier times they'd take. Time that opens is *held* back from the public, and goes to the longest-waiting request that fits. The time that this leaves is offered in the same way, and each such *chain* of moves is recorded. Whoever is moved, or has their appointment closed, has *news* until they acknowledge it, and is mailed a *notice* if they've confirmed an address. Clerks manage the offices, counters, hours and closures.

Each person is seen for 15 minutes, and days and hours are Estonian. NOTES.md has the rules that must always hold and the finer ones, and AGENTS.md is a guide to the code.

## Running it

```sh
stet build
ADMIN_NAME=admin ADMIN_PASSWORD='a long admin phrase' tmp/main
```

The build puts a stet-tls file beside the program, which has to stay with it.

| Setting | Meaning | Default |
|-|-|-|
| `HOST`, `PORT` | Where it listens | 127.0.0.1, 8080 |
| `DATA` | The folder that it saves to | data |
| `ADMIN_NAME`, `ADMIN_PASSWORD` | An admin to add, if that name is new | |
| `SMTP` | The mail relay's host:port | No mail is sent |
| `MAIL_FROM` | The sender's address, which `SMTP` needs | |
| `MAIL_GAP` | The least number of seconds between a citizen's notices | 600 |

A relay on this machine is used without TLS, and any other has to offer it. The service doesn't log in to the relay.

## An example

Start the server as above, with no data yet, and paste this into bash in another terminal. It needs curl and python3.

```bash
api() {  # token, method, path, [body]
  curl -s -X "$2" "127.0.0.1:8080$3" ${1:+-H "Authorization: Bearer $1"} \
    ${4:+-H "Content-Type: application/json" -d "$4"}
  echo
}
field() { python3 -c "import json, sys; print(json.load(sys.stdin)$1)"; }
open_monday() {  # weeks ahead
  day=$(python3 -c "from datetime import *; t = date.today(); print(t + timedelta(7 * $1 - t.weekday()))")
  api "$admin" POST "/counters/$counter/hours" \
    '{"first_day":"'$day'","last_day":"'$day'","opens":"09:00","closes":"17:00"}'
  sleep 1  # New time is held until the requests have been tried.
}

# The admin, who is also a clerk, adds an office and opens a day in four weeks.
admin=$(api "" POST /login '{"name":"admin","password":"a long admin phrase"}' | field '["token"]')
office=$(api "$admin" POST /offices '{"name":"Tartu"}' | field '["id"]')
counter=$(api "$admin" POST "/offices/$office/counters" '{"name":"1"}' | field '["id"]')
open_monday 4

# Ann books the first time for two, and asks for an earlier one.
ann=$(api "" POST /join '{"name":"ann","password":"a long phrase"}' | field '["token"]')
start=$(api "" GET "/offices/$office/times?people=2" | field '["times"][0]["start"]')
api "$ann" POST /appointment '{"counter":"'$counter'","start":"'$start'","people":["Ann","Jaan"]}'
api "$ann" PUT /appointment/request '{"offices":["'$office'"],"notice_hours":24}'

# An earlier day opens.
open_monday 2
api "$ann" GET /appointment
api "$ann" GET /appointment/moves
```

It prints six replies:

1. The first day is opened, with `"slots_added":32`.
2. Ann's appointment is `booked` for 09:00 that day, and Jaan follows her at 09:15.
3. Her request has a `waiting_since`, and `"paused":false`.
4. The earlier day is opened.
5. Her appointment's `start` is now two weeks earlier, and Jaan still follows her. It has `news` whose `kind` is `moved`, and whose `was` is the time that she booked.
6. Her one move is listed, `from` the old time `to` the new one.

## Routes

Send the token from `/join` or `/login` as a bearer token. Bodies are JSON, and a field in brackets is optional. A time is RFC 3339, on a quarter hour, and weekdays are `"mon"` to `"sun"`. Lists of times, appointments, chains and moves take `limit` and `cursor`, and return the next cursor as `next`. A write to an appointment or an office may carry an `idempotency-key` header, and a repeat then gets the first reply.

| Who | Route | Takes |
|-|-|-|
| Anyone | `POST /join`, `POST /login` | name, password |
| | `GET /offices`, `GET /healthz` | |
| | `GET /offices/:office/times` | [people], [first_day] |
| Citizen | `GET`, `DELETE /appointment` | |
| | `POST /appointment` to book, `PUT` to rebook | counter, start, people |
| | `PUT /appointment/request` | offices, notice_hours, [weekdays], [first_day], [last_day], [min_gain_hours], [later_if_closed] |
| | `DELETE /appointment/request`, `GET /appointment/moves` | |
| | `POST /appointment/seen` | id, [keep] |
| | `GET /me/contact`, `PUT` to replace | [email], [phone] |
| | `POST /me/contact/confirm` | code |
| | `POST /logout`, `DELETE /me` | to delete after ten minutes, password |
| Clerk | `POST /offices`, `PUT /offices/:office` | name |
| | `POST /offices/:office/counters`, `PUT /counters/:counter` | name |
| | `POST /counters/:counter/hours` | first_day, last_day, opens, closes, [weekdays] |
| | `POST /counters/:counter/hours/remove` | first_day, last_day, opens, closes, [weekdays] |
| | `POST /offices/:office/closures` | start, end, reason, [counter] |
| | `GET /offices/:office/closures`, `DELETE /closures/:id` | |
| | `GET /offices/:office/appointments` | [day], [status], [unseen] |
| | `POST /citizens/:citizen/seen` | id |
| | `GET /chains`, `GET /chains/:id` | |
| Admin | `PUT`, `DELETE /clerks/:name` | |

### Appointments and requests

An appointment's status is `booked`, `closed` or `past`. A closure doesn't cancel an appointment, but marks it as closed. It's then only moved to a later time if its request says `later_if_closed`.

A request allows every weekday unless it lists some. Its `notice_hours` is how far ahead a new time has to be, and `min_gain_hours` is how much earlier, to be worth a move.

A request is shown with `paused`. Rebooking to a later start ends the request, or pauses it if the appointment was closed. `PUT /appointment/request` resumes it, with the same preferences or new ones.

### News

An automatic move, a closing or a reopening gives an appointment `news`, which replaces any older. It has an `id`, a `kind` (`moved`, `closed` or `reopened`), the place that it `was` when last booked by hand or acknowledged, a closure's `reason`, and `mail` (`none`, `waiting`, `sent` or `failed`). Acknowledging, rebooking or canceling clears it.

The `seen` routes acknowledge the news with that `id`, and give 409 `outdated` for any other. A citizen who sends `keep` also pauses their request. The clerks' list shows each citizen's `contact`, and with `unseen=true` only those who have news.

Someone who missed a move can still be found on the day that they expected to come. While its news has a later `was`, an appointment is shown until a day after it would have ended there.

### Mail

An address that isn't confirmed is mailed a code of six digits, which is sent back as a string. It lasts an hour or five wrong tries, and a bad one gives 400 `bad_code`. Without `SMTP`, an address gives 409 `no_mail`.

News is mailed to the confirmed address. It's tried again until the relay takes it or refuses it for good, or until the appointment has ended, and would also have ended at `was`.

**A relay's reply can't always show whose fault it is.** A 5xx to the address or the message is final, unless it's a 530 or its text begins with the status 5.1.7, 5.1.8 or 5.7.x. Those, and any refusal of the connection or the sender, leave a notice or a code waiting, even if the relay will never take it. A relay that's set up wrongly, but gives a final refusal, loses that mail.

### Hours

Hours are opened from Monday to Friday, unless they list other weekdays. Removing hours has the same defaults, limits and errors as opening them, and replies with `slots_removed`, the number of quarter hours that it took out. It skips time that isn't open or has begun, and takes out time inside a closure too. It isn't a closure itself, and the hours can be opened again as usual.

**An appointment in removed hours stands,** and its citizen isn't told anything. If there are any, the reply also has their number as `appointments_kept`, and so does a repeat of the call. Find them in the office's list of appointments, and either see those people or add a closure, which tells them. The time goes to nobody else once they've left it.

### Clerks and admins

An admin appoints or dismisses a clerk by any name that the clerk logs in with. **A name that looks like an email address doesn't show that its holder owns that address,** since anyone can sign up with any name. So ask the person which name is theirs before you appoint it.

An admin may only leave while another remains, and otherwise gets 409 `last_admin`. To add one, start the server with a new `ADMIN_NAME`.

## Limits

- A household may have 16 people, a request 50 offices, and a phone number 30 characters.
- In an hour, each citizen may send 60 bookings and requests, and ask for five codes.
- There may be 200 offices, each with 100 counters and 1,000 closures.
- Hours go up to two years ahead, and one call opens, removes or closes up to 10,000 quarter hours.

## What's proved, and what isn't

In short, it's proved that nobody is moved to a time that they didn't ask for, that a move never leaves them with no appointment or two, and that a household stays together. That the line is fair, that a vacancy is offered before it's public, and that each move is recorded are checked as the server runs. Whether mail arrives is only tested.

Each topic below uses these words:

- **Proved** is true of every route and job. The proofs take the store at its word.
- **Proved of one step** is true of one function. It isn't proved that the routes and jobs call it, give it the right input and save the result.
- **Checked** is looked at by the running server, which refuses any change that would break it.
- **Only tested** is covered by tests alone. *The model* is a plain version of the rules, which judges each step of thousands of random events, both on the schedule alone and through the routes, with power failures.

No proof or check looks again at rows that were saved before it was written. Working out a time's Estonian date and weekday is only tested. To run the proofs and the tests, use `stet prove --thorough` and `stet test --thorough --scripts`.

### Appointments and moves

- **Proved:** Each appointment has one unbroken run of time at one counter, with the office and the day that are saved with its start. Nobody else has any of that time, and its citizen has no other. Nobody else can change the size or the names of their household.
- **Proved:** Unless a citizen rebooks, they're only moved to a time that their request asks for: at a listed office, on an allowed day, with enough notice and enough gain. That time hasn't begun, and it's earlier, unless the appointment is closed and the request says `later_if_closed`. A paused request asks for no time.
- **Proved of one step:** A move leaves the citizen with an appointment at the new place, for as many people and with the same request. It changes nobody else's appointment.
- **Checked:** An automatic move is judged by the office and the day of the very time that it gets, and that time isn't closed. A citizen has as many saved names as their appointment has people, and none without one.

### Requests

- **Proved:** Only a citizen can leave, edit, pause, resume or withdraw their own request, and nobody else can change its place in the line. When they rebook to a later time, it's paused if the old time was closed, and ends if it wasn't.
- **Checked:** A new request joins the back of the line, and an edit keeps its place.
- **Only tested,** against the model: A request that's paused by rebooking keeps its preferences, and sending it again resumes it. Rebooking to the same or an earlier start neither pauses nor resumes it.

### Who gets a vacancy

- **Proved of one step:** Given a whole run of free time and a request that lists its office, the search finds the earliest start there that the request asks for and the household fits. It finds nothing only if there's none. A request that's filed as wanting only earlier weeks couldn't use the time on offer, so it's safe to skip.
- **Checked:** No time becomes public if a request could use it, alone or with the public time around it. No move goes into free time that someone who has waited longer could use. If that time is all public already, only the requests that are still to be tried against it count.
- **Only tested,** against the model: A new or edited request takes the earliest public time that suits it, unless held time reaches it first. All held time is offered once events stop arriving.

The two checks use the proved search, and the same index of each office's line as the matching does. They'd miss a request that the store left out of that index, and the second shares the matching's list of the weeks in it. It's only tested that the checks accept the matching's fair work, even if the clock is set back.

### The record of moves

- **Proved of one step:** The matching writes as many records as it makes moves.
- **Checked:** The moves that a change records, made again in order, lead everyone from where they were to where they are, apart from what a citizen does to their own appointment. Each has the right citizen, size, places and time, and no record is edited or removed. Held time is only taken by a recorded move, even in a citizen's own change.
- **Only tested:** A move is filed under the right chain, and a chain runs to its end and is recorded once, through races, crashes and disk faults.

### Closures

- **Proved:** An appointment is marked as closed just when some of its time is.
- **Checked:** Nobody is booked or moved into time that a listed closure covers, whatever the clock has done. Until a quarter hour ends, it's closed just while a closure covers it, except that one that's removed stays closed until it's opened again. If the clock is set back, that's checked of the time that comes back as a job marks it.
- **Only tested:** When the clock is set back, time inside a closure is never listed, and a closure can be lifted. The time that comes back is all marked within a minute, and the model judges how.

### Opening hours

- **Proved of one step:** Removing a quarter hour takes it out of its counter's hours, and changes no other time and no appointment. No booking or move goes into time that's out of the hours, even the household's own. Booking, moving, canceling and marking a quarter hour as closed or not closed put no hours back.
- **Checked:** Each quarter hour has its counter's office and its own Estonian date.
- **Only tested,** against the model: A removal takes out just the hours that it names, and counts them and the appointments in them. Lifting a closure doesn't bring them back. Hours that are opened again are offered as new ones are.

### News and acknowledging it

- **Proved:** If anyone but its citizen moves, closes or reopens an appointment, it's left with news that has the right `was`. Only that citizen or a clerk can clear news.
- **Proved of one step:** Acknowledging works just when it's given the id of the current news, and otherwise changes nothing. It leaves the appointment where it is. With `keep` it pauses the request, and changes nothing else in it.
- **Checked:** Each move, closing or reopening leaves news of the right kind, with another id than the news before it, even when a clerk closes their own appointment. No other change adds or edits news, and booking another place or size leaves none.
- **Only tested,** against the model: News has an id that no earlier news had, and a clerk only clears it by that id. The `seen` routes pass on the `id` and the `keep` that they're sent.

### Codes and notices

- **Proved of one step:** A code is accepted just when it has the right digits, within the hour and before five wrong tries. Each wrong try counts, and a code confirms only the address that it was for. A notice is addressed to the confirmed address in its citizen's contact details.
- **Only tested:** An address is only confirmed by the code that was mailed to it, the count of wrong tries is saved, and the limit on codes holds.
- **Only tested:** The relay is told to deliver a notice to the confirmed address, and the notice is withdrawn if that address is removed before the relay takes it. The latest news is mailed through crashes, disk faults and a relay that's down or slow, even for a missed move, and nothing older is mailed after it. When the clock is set back, a waiting notice goes within `MAIL_GAP` and two minutes.

What a notice says, its timing and which refusals are final are only tested too. Sending over TLS isn't tested.

### Access and privacy

- **Proved:** Only a citizen can change their own phone number, address or code, or confirm the address. A household's saved names are read through just two functions, one for its own citizen and one for a clerk, apart from an index that counts them.
- **Proved of one step:** What `GET /appointment` shows a citizen depends on nothing that's saved about anyone else.
- **Checked:** Only clerks change offices, counters, hours and closures, apart from the forgetting of what's past or removed, and the marking of time that a corrected clock brings back. An admin's change leaves at least one admin.
- **Only tested:** Nobody else can remove or demote an admin, which is left to the accounts library. Any name that logs in can be appointed and dismissed as a clerk.
- **Only tested:** No other route shows one citizen another's data, such as news or contact details. A citizen or a guest gets the same replies whether or not someone else has a request or contact details or was moved, and whoever has each time.

Which times are free is public, so anyone can see one being taken. Whether the time that a reply takes gives anything away isn't tested.

### Forgetting

- **Proved:** Unless its citizen cancels or replaces it, an appointment is kept until a day after its end, or 90 days after if it's closed. While it has news, it's also kept until a day after it would have ended at `was`.
- **Proved of one step:** When the hourly clearing reaches an appointment that has been kept for long enough, it removes it.
- **Only tested:** The clearing reaches each appointment that's due to be forgotten.

## Speed

The matching works in short steps, so other writes go on meanwhile. It's tested that a step of a request's search doesn't grow with the number of days that are open, nor an offer with the number of requests that it's too late for. These times were measured on the built server.

| Job | Time | Do other writes wait? |
|-|-|-|
| A chain of 10,000 moves | 3 s, or 8 s if each request lists 50 offices | Under 0.1 s |
| A search of 3,000,000 free quarter hours, for a household that only fits at the end | 6 s | Under 0.1 s |
| Listing the times for that household, at an office with 150,000 of those | 0.3 s | No |
| Closing 9,990 appointments, each with a request for 50 offices and a confirmed address | 0.7 s | Yes |
| Lifting that closure | Up to 1.1 s | Yes |
| Mailing their notices to a relay on the same machine | 8 s | Not timed |
| A chain through those citizens, while the relay turns every notice away | 7 s, as it is without mail | Not timed |
| Removing 9,990 booked quarter hours | 0.05 s | Yes |
| Opening them again, which reopens every appointment, with no addresses to mail | 0.6 s | Yes |
| Lifting a closure that a corrected clock has grown to 19,000 quarter hours, nearly all free | 0.3 s | Yes |
| The largest clearing, of 10,000 appointments whose requests each list 50 offices | 1.7 s | Yes |
| An admin's `DELETE /me`, among 1,000,000 accounts | 0.2 s | Yes |
| Checking 3,000,000 closed marks, at the first start on data from a build that didn't mend them | 5 s | No, but the matching does |
