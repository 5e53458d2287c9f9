# Earlier appointments

An HTTP service that moves citizens into earlier government appointments as cancellations appear.

A citizen books any free time, for themselves or a household, and leaves a standing request. Time that opens is held back from the public and goes to the longest-waiting request that fits. The time that this leaves is offered in the same way, and each such chain of moves is recorded. Whoever is moved or closed out has news until they acknowledge it, and is mailed if they've confirmed an address. Each person is seen for 15 minutes, and days and hours are Estonian. NOTES.md has the finer rules.

## Running it

    stet build
    ADMIN_NAME=admin ADMIN_PASSWORD='a long admin phrase' tmp/main

It listens on `HOST` and `PORT` (127.0.0.1:8080), and saves to the folder `DATA` (data). To send mail, set `SMTP` to the relay's host:port and `MAIL_FROM` to the sender's address. A relay on this machine is used without TLS, any other has to offer it, and there's no login. `MAIL_GAP` is the least number of seconds between a citizen's notices (600). The build puts a stet-tls file beside the program, which has to stay with it.

In this session, Ann's household is moved up when an earlier day opens:

```sh
api() { curl -s -X "$2" "127.0.0.1:8080$3" ${1:+-H "Authorization: Bearer $1"} ${4:+--json "$4"}; echo; }
field() { python3 -c "import json, sys; print(json.load(sys.stdin)$1)"; }
open_day() {
  day=$(date -d "$1" +%F)
  api "$admin" POST "/counters/$counter/hours" \
    '{"first_day":"'$day'","last_day":"'$day'","opens":"09:00","closes":"17:00"}'
}

admin=$(api "" POST /login '{"name":"admin","password":"a long admin phrase"}' | field '["token"]')
office=$(api "$admin" POST /offices '{"name":"Tartu"}' | field '["id"]')
counter=$(api "$admin" POST "/offices/$office/counters" '{"name":"1"}' | field '["id"]')
open_day 'next monday + 4 weeks'; sleep 1

ann=$(api "" POST /join '{"name":"ann","password":"a long phrase"}' | field '["token"]')
start=$(api "" GET "/offices/$office/times?people=2" | field '["times"][0]["start"]')
api "$ann" POST /appointment '{"counter":"'$counter'","start":"'$start'","people":["Ann","Jaan"]}'
api "$ann" PUT /appointment/request '{"offices":["'$office'"],"notice_hours":24}'

open_day 'next monday + 1 week'; sleep 1
api "$ann" GET /appointment
api "$ann" GET /appointment/moves
```

## Routes
Bodies are JSON, and a field in brackets is optional. A time is RFC 3339, on a quarter hour. Lists of times, appointments, chains and moves take `limit` and `cursor`, and return the next cursor as `next`. A write to an appointment or an office may carry an `idempotency-key` header.

| Who | Route | Takes |
|-|-|-|
| Anyone | `POST /join`, `POST /login` | name, password |
| | `GET /offices`, `GET /healthz` | |
| | `GET /offices/:office/times` | [people], [first_day] |
| Citizen | `GET`, `DELETE /appointment` | |
| | `POST /appointment` to book, `PUT` to rebook | counter, start, people |
| | `PUT /appointment/request` | offices, notice_hours, [weekdays], [first_day], [last_day], [min_gain_hours], [later_if_closed] |
| | `DELETE /appointment/request`, `GET /appointment/moves` | |
| | `POST /appointment/seen` | id, [keep] |
| | `GET /me/contact`, `PUT` to replace | [email], [phone] |
| | `POST /me/contact/confirm` | code |
| | `POST /logout`, `DELETE /me` | to delete after ten minutes, password |
| Clerk | `POST /offices`, `PUT /offices/:office` | name |
| | `POST /offices/:office/counters`, `PUT /counters/:counter` | name |
| | `POST /counters/:counter/hours` | first_day, last_day, opens, closes, [weekdays] |
| | `POST /counters/:counter/hours/remove` | first_day, last_day, opens, closes, [weekdays] |
| | `POST /offices/:office/closures` | start, end, reason, [counter] |
| | `GET /offices/:office/closures`, `DELETE /closures/:id` | |
| | `GET /offices/:office/appointments` | [day], [status], [unseen] |
| | `POST /citizens/:citizen/seen` | id |
| | `GET /chains`, `GET /chains/:id` | |
| Admin | `PUT`, `DELETE /clerks/:name` | |

- An admin may only leave while another remains, and otherwise gets 409 `last_admin`. To add one, start the server with a new `ADMIN_NAME`.
- A clerk is appointed or dismissed by any name that they log in with. **A name that looks like an email address doesn't show that its holder owns that address,** since anyone can sign up with any name. So ask the person which name is theirs before you appoint it.
- Weekdays are `"mon"` to `"sun"`. Hours default to Monday to Friday, and a request to every day.
- Removing hours has the same defaults, limits and errors as opening them, and replies with `slots_removed`, the number of quarter hours that it took out. It skips time that isn't open or has begun, and takes out time inside a closure too. It isn't a closure itself, and the hours can be opened again as usual.
- **An appointment in removed hours stands,** and its citizen isn't told anything. If there are any, the reply also has their number as `appointments_kept`, and so does a repeat of the call. Find them in the office's list of appointments, and either see those people or add a closure, which tells them. The time goes to nobody else once they've left it.
- `min_gain_hours` is how much earlier a time has to be, to be worth a move.
- An appointment's status is `booked`, `closed` or `past`. A closure doesn't cancel one. It's only moved to a later time if its request says `later_if_closed`.
- A request is shown with `paused`. Rebooking a closed appointment to a later start pauses it, and `PUT /appointment/request` resumes it, with the same preferences or new ones.
- An automatic move, a closing or a reopening gives an appointment `news`, which replaces any older. It has an `id`, a `kind` (`moved`, `closed` or `reopened`), the place that it `was` when last booked by hand or acknowledged, a closure's `reason`, and `mail` (`none`, `waiting`, `sent` or `failed`). Acknowledging, rebooking or canceling clears it.
- The `seen` routes acknowledge the news with that `id`, and give 409 `outdated` for any other. `keep` also pauses the request. The clerks' list shows each citizen's `contact`, and with `unseen=true` only those who have news.
- An address that isn't confirmed is mailed a code of six digits, which is sent back as a string. It lasts an hour or five wrong tries, and a bad one gives 400 `bad_code`. Without `SMTP`, an address gives 409 `no_mail`.
- News is mailed to the confirmed address, and tried again until the relay takes it or refuses it for good, or the appointment ends.
- If its news has a later `was`, an appointment's notice waits until it would have ended there, and the appointment is shown for a day after that. So someone who missed a move can still be found on the day that they expected to come, unless the news has been acknowledged.
- **A relay's reply can't always show whose fault it is.** A 5xx whose text begins with the status 5.1.7, 5.1.8 or 5.7.x is tried again, for a notice or a code, even if the relay will never take it. A relay that's set up wrongly, but refuses the address or the message with any other 5xx than those or 530, still loses that mail.

The limits are 16 people in a household, 50 offices in a request, 30 characters in a phone number, and 60 bookings and requests and five codes an hour for each citizen. There may be 200 offices, each with 100 counters and 1,000 closures. Hours go up to two years ahead, and one call opens, removes or closes up to 10,000 quarter hours.

## What's proved, and what isn't
The proofs take the store at its word. Working out a time's Estonian date and weekday is only tested.

**Proved of every route and job:**
- Each appointment has one unbroken run of time at one counter. Nobody else has any of that time, and its citizen has no other. It's marked as closed just when some of that time is, and it has the office and the day that are saved with its start.
- Unless a citizen rebooks, they're only moved to a time that their request asks for: at a listed office, on an allowed day, with enough notice and enough gain. That time hasn't begun, and it's earlier, unless the appointment is closed and the request says `later_if_closed`. A paused request asks for no time.
- Only a citizen can leave, edit, pause, resume or withdraw their own request. Nobody else can change its place in the line, or the size or the names of their household.
- Unless its citizen cancels or replaces it, an appointment is kept until a day after its end, or 90 days after if it's closed. While it has news, it's also kept until a day after it would have ended at `was`.
- When a citizen rebooks to a later time, their request is paused if the old time was closed, and ends if it wasn't. That the paused request keeps its preferences isn't proved.
- If anyone but its citizen moves, closes or reopens an appointment, it's left with news that has the right `was`. Only that citizen or a clerk can clear news.
- Only a citizen can change their own phone number, address or code, or confirm the address.
- A household's saved names are read through just two functions, one for its own citizen and one for a clerk, apart from an index that counts them.

**Proved of single steps.** It isn't proved that the routes and jobs take the right steps, give them the right input and save the result. That's checked or only tested, as the later lists say.
- A move leaves the citizen with an appointment at the new place, for as many people and with the same request. It changes nobody else's appointment. The matching writes as many records as it makes moves.
- Given a whole run of free time and a request that lists its office, the search finds the earliest start there that the request asks for and the household fits. It finds nothing only if there's none.
- A request that's filed as wanting only earlier weeks couldn't use the time on offer, so it's safe to skip.
- Removing a quarter hour takes it out of its counter's hours, and changes no other time and no appointment.
- No booking or move goes into time that's out of the hours, even the household's own. Booking, moving, canceling and marking a quarter hour as closed or not closed put no hours back.
- When the hourly clearing reaches an appointment that has been kept for long enough, it removes it.
- Acknowledging works just when it's given the id of the current news, and otherwise changes nothing. It leaves the appointment where it is. With `keep` it pauses the request, and changes nothing else in it.
- A code is accepted just when it has the right digits, within the hour and before five wrong tries. Each wrong try counts, and a code confirms only the address that it was for.
- A notice is addressed to the confirmed address in its citizen's contact details.
- What `GET /appointment` shows a citizen depends on nothing that's saved about anyone else.

**Checked on every change,** which is refused otherwise:
- No time becomes public if a request could use it, alone or with the public time around it.
- No move goes into free time that someone who has waited longer could use. If that time is all public already, only the requests that are still to be tried against it count.
- Held time is only taken by a recorded move, even in a citizen's own change.
- A new request joins the back of the line, and an edit keeps its place.
- An automatic move is judged by the office and the day of the very time that it gets, and that time isn't closed.
- Nobody is booked or moved into time that a listed closure covers, whatever the clock has done.
- Each quarter hour has its counter's office and its own Estonian date. Until it ends, it's closed just while a closure covers it, except that one that's removed stays closed until it's opened again. If the clock is set back, that's checked of the time that comes back as a job marks it.
- The moves that a change records, made again in order, lead everyone from where they were to where they are, apart from what a citizen does to their own appointment. Each has the right citizen, size, places and time, and no record is edited or removed.
- Each move, closing or reopening leaves news of the right kind, with another id than the news before it, even when a clerk closes their own appointment. No other change adds or edits news, and booking another place or size leaves none.
- A citizen has as many saved names as their appointment has people, and none without one.
- Only clerks change offices, counters, hours and closures, apart from the forgetting of what's past, or of what a clerk has removed, and that marking.
- An admin's change leaves at least one admin. That nobody else can remove or demote an admin is left to the accounts library, and tested.

The first two use the proved search, and the same index of each office's line as the matching does. They'd miss a request that the store left out of that index, and the second shares the matching's list of the weeks in it. No check or proof looks again at rows that were saved before it was written.

**Only tested:**
- A new or edited request takes the earliest public time that suits it, unless held time reaches it first, and all held time is offered once events stop arriving. A plain model judges each step of thousands of random events, both on the schedule alone and through the routes, with power failures.
- Rebooking to the same or an earlier start neither pauses nor resumes a request, and sending the request again resumes it. The same model judges those.
- A removal takes out just the hours that it names, and counts them and the appointments in them. Hours that are opened again are offered as new ones are. The same model judges those.
- Lifting a closure doesn't bring removed hours back.
- The hourly clearing reaches each appointment that's due to be forgotten.
- News has an id that no earlier news had, and a clerk only clears it by that id. The same model judges those.
- The `seen` routes pass on the `id` and the `keep` that they're sent.
- An address is only confirmed by the code that was mailed to it, and the count of wrong tries is saved.
- The relay is told to deliver a notice to the confirmed address, and the notice is withdrawn if that address is removed before the relay takes it.
- What a notice says, its timing, and the limit on codes. The latest news is mailed through crashes, disk faults and a relay that's down or slow, and nothing older is mailed after it. Sending over TLS isn't tested.
- When the clock is set back, a waiting notice goes within `MAIL_GAP` and two minutes. Time inside a closure is never listed, a closure can be lifted, and the time that comes back is all marked within a minute. The same model judges that time.
- Which of a relay's refusals are final, and that a missed move is still mailed.
- Any name that logs in can be appointed and dismissed.
- The checks above accept the matching's fair work, even if the clock is set back.
- A step of a request's search doesn't grow with the number of days that are open, nor an offer with the number of requests that it's too late for.
- Working out a time's Estonian date and weekday.
- A move is filed under the right chain, and a chain runs to its end and is recorded once, through races, crashes and disk faults.
- No other route shows one citizen another's data, such as news or contact details. A citizen or a guest gets the same replies whether or not someone else has a request or contact details or was moved, and whoever has each time. Which times are free is public, so they can see one being taken. How long a reply takes isn't tested.

On the built server, a chain of 10,000 moves took 3 s, or 8 s when each request listed 50 offices. A search of 3,000,000 free quarter hours, for a household that only fitted at the end, took 6 s. Other writes went on during both, and those that were timed waited less than 0.1 s. Listing the times for that household at one office, with 150,000 of those quarter hours, took 0.3 s. Two rare jobs do hold up other writes: an admin's `DELETE /me` took 0.2 s among 1,000,000 accounts, and the largest clearing, of 10,000 appointments whose requests each listed 50 offices, took 1.7 s.

Closing 9,990 such appointments at once, each with a confirmed address, held up other writes for 0.7 s, and lifting that closure for up to 1.1 s. A relay on the same machine had all the notices 8 s later. While the relay was turning them all away, a chain through those citizens took 7 s, as it does without mail.

Removing 9,990 quarter hours, each with such an appointment in it, took 0.05 s. Opening them again took 0.6 s, even when that reopened every appointment. Those citizens had no addresses.

A first start on data from an older build looks at every quarter hour's closed mark, and the matching waits for that. For 3,000,000 it took 5 s, while other writes went on. Lifting a closure that a corrected clock had grown to 19,000 quarter hours, nearly all of them free, took 0.3 s.
