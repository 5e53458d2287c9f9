# Reviews

## 2027-01-08, at 22d5d96

### Bug
**Someone who signs up with an email address as their name can't be made a clerk.**
- Input: `POST /join` with `{"name":"mari@example.com","password":"a long phrase here"}`, which gives 200. She can log in and book. The admin then sends `PUT /clerks/mari@example.com`.
- Right answer: 204, and she's a clerk. NOTES.md lets anyone sign up with a name, README.md has the admin appoint clerks by name, and neither sets any names apart. A work address is a likely name for a clerk. If such names aren't meant to work, she or the admin should be told so.
- What it did: 404 `not_found`, "it wasn't found", as if there were no such account. Writing the `@` as `%40` gives the same. `mari.tamm`, `Jüri` and `a b` all give 204.

### For the owner to decide
Each of these was seen, and follows from something that NOTES.md or README.md says. The worst are first.

1. **A relay that's set up wrongly can lose every notice.** Ann has a confirmed address, and is moved from 19 to 12 March. The relay answers `RCPT TO` with `550 5.1.8 <a@example.com>: Sender address rejected: Domain not found`. Her `mail` is `failed` at once, and mending the relay and restarting sends nothing. `550 5.7.1 Authentication required` and `554 5.7.1 Client host rejected` also fail a notice at that step. NOTES.md says both that a 5xx to the address is final, and that a notice keeps waiting if the relay refuses the sender or asks for a login. Here both apply, and the first wins. Should such a notice wait, or should clerks be able to send it again?
2. **Someone can lose an appointment without ever hearing of it.** Ann has 19 March, and asks for an hour's notice. She's moved to 12:15 on 1 March while the relay is down for two hours. She never gets a mail. By the next evening she has no appointment, and isn't in the clerks' `unseen=true` list. She'll come on 19 March. Should a missed move that nobody acknowledged be mailed anyway, or be kept for longer?
3. **Someone booked in removed hours isn't told** (the open question in NOTES.md). They're still shown as `booked`, with no news, so `unseen=true` doesn't find them. The reply only counts them. A household of two there can't drop one person and keep its start (409 `unavailable`). If a clerk adds a closure and lifts it, they stay `closed`, with its reason, though no closure is listed.
4. **One office's matching can cost someone at another their time.** An office with 100 counters and 10,000 requests for Saturdays only opens a year of weekdays, 09:00 to 17:00. That took 139 s to match, against 7 s with no requests. A request left meanwhile at another office was still untried after 60 s, and someone with no request then booked the free time that it wanted. Writes stayed quick, and `/healthz` gave 200. This is an extreme load: a year at one counter took under 2 s.
5. **A household can be passed again and again.** Two neighboring times were canceled 0.3 s apart. They went to two single people, and the household of two at the head of the line stayed where it was.
6. **`keep` on news of a closure leaves the citizen with no usable time.** It pauses a request that says `later_if_closed`, so they weren't moved when later hours opened.
7. **Without `SMTP`, changing a phone number costs a confirmed address.** Sending both gives 409 `no_mail`, and sending only the number removes the address.

### What else was tried, with no bug found
This was on the built server, apart from the passing of hours and days, which was simulated (as was 2 above).
- 9,750 random events, with 643 moves and 15 kills, against a new model written for this review. They mixed opening, removing, closing, lifting, booking, canceling, requests and `keep`, for households of up to four.
- Both clock changes, the years 0 and 9999, odd offsets, names and cursors, and the edges of the limits on days, people, requests and codes.
- Guests, citizens and a dismissed clerk on the clerks' routes. Idempotency keys that were repeated, reused or someone else's. Twenty people booking one time, and two admins leaving at once.
- 29 odd email addresses, and 17 answers from the relay. Mail over TLS wasn't tried.
- Removing, closing and reopening the time of an appointment that's under way, and replacing it three days later.
- Data reached through a link, a second server on the same data, and a journal cut in half. The last two are refused with a clear error.
- A cancellation, a closure and new hours among 10,000 requests at ten counters. None took over 3 s.

### What's called proved
These six slips were made together in a copy, and `stet prove` still passed. The tests weren't run on it. None is in the program, and README.md now says where each of those proofs stops.
- Lifting a closure puts removed hours back.
- The matching offers one quarter hour without the free time around it.
- Pausing a request by rebooking changes its preferences.
- `PUT /me/contact` confirms an address without its code.
- The relay is given another recipient than the notice's.
- Every weekday is off by one.

## 2027-01-08, a second review, at 00e35ee
This looked where the first didn't. Everything was seen on the built server, whose clock was shifted where a case needed it.

### Bugs
Both need the clock to be set back, as when one that ran fast is corrected. NOTES.md and README.md allow for that. I found no bug without it.

**1. If a notice is waiting when the clock is set back, that citizen's mail stops until the clock catches up, and a move may never be mailed.**
- Input: `MAIL_GAP` is 600. Ann has a confirmed address, 19 March, and a request with an hour's notice. At 10:00 on 1 March she's moved to 12 March, and is mailed. She's then moved to 5 March, and that notice waits for the gap. The clock is set back two hours, and a clerk opens 09:15 that morning, so she's moved there. The relay works throughout.
- Right answer: she's mailed about 09:15 some ten minutes after her first notice. NOTES.md says that the gap runs from when the relay took the last one, and src/notices.tests says that a notice doesn't wait for a clock that was set back.
- What it did: it sent nothing more, and `mail` was `failed` once the appointment had ended. Her only notice says to come on 12 March. With the clock set back an hour and no third move, the waiting notice took over an hour.

**2. After the clock is set back, time inside a closure can be booked, and lifting a closure can give 500.**
- Input: a counter is open from 09:00 to 12:00, and Ann has 09:30. While the clock says 10:02, a clerk closes 09:00 to 12:00. The clock is then corrected to 09:02.
- Right answer: nothing before 12:00 is listed or can be booked, Ann is `closed`, and lifting gives 204. README.md says that until a quarter hour ends, it's closed just while a closure covers it.
- What it did: 09:15 and 09:45 were listed, booking 09:45 gave 201, and Ann was `booked`. With two such closures, `DELETE /closures/:id` gave 500 `internal` for each, and the log said that `State.rules` had rejected the change.
- The reverse happens too. If the closure is added at 08:00 and lifted at 10:02, then after the correction Ann is still `closed` with no closure listed, nothing before 10:00 can be booked, and opening those hours adds 0.

### For the owner to decide
The worst are first.

1. **A stranger can book a whole office, and clerks can't undo it.** From one address, 520 new accounts with 16 made-up names each took all 8,320 times of four counters for three months, in 6 s. No route lets a clerk or an admin cancel an appointment or remove an account. Closing and lifting, and removing and reopening the hours, freed nothing. Having no eID is settled, but should clerks be able to cancel?
2. **Rebooking can cost someone their place in the line, because of a change that they haven't seen.** Ann is mailed "closed… You can book another". The closure is lifted two minutes later, and that notice waits for `MAIL_GAP`. She rebooks to a later day, and her request is ended where it would have been paused. In another case she's moved from 19 to 12 March without knowing, and sends her old booking again to correct a name. That gives 200, puts her back on 19 March and ends her request. Should a rebooking be refused, or only pause the request, while there's news?
3. **An admin can't be dismissed, and no password can be changed or reset.** A second admin's `DELETE /clerks/admin` gives 403 `outranked`. After a restart with a new `ADMIN_PASSWORD`, only the old one works. So an admin who has left the agency keeps their access unless they delete their own account. A citizen who forgets their password can't cancel or pause, and nor can a clerk for them.
4. **By default, one cancellation moves thousands of people by a quarter hour.** With 20,000 requests at ten counters, and no `min_gain_hours`, it moved 1,999 people, and 1,937 of them gained 15 minutes. All were then in the clerks' `unseen=true` list. Two more weeks at one counter moved all 19,998. Should the least gain have a default above 0?
5. **With `notice_hours` 0, the notice can come after the start.** Ann was mailed about one move at 08:58, and at 08:59 was moved to 09:00. "Please come at the new time" was sent at about 09:08.

### What else was tried, with no bug found
- About 98,000 random events, from clerks and citizens acting at once, while 280 days passed, with both clock changes. They had 9,090 moves, 205 kills and 404 deleted accounts. After each round the public times, closed marks, forgetting, clerks' lists and latest notices were checked, and that no request wanted a public time. Runs that also set the clock back stopped early, on a closure as in bug 2 or on a notice left waiting, so there may be more to find there.
- Starting on data saved by the builds at 541a41f and 7e6570d, also with a chain unfinished. Going back to 7e6570d is refused with a clear error.
- Mail by STARTTLS, with a trusted certificate, an untrusted one, and a relay that stops offering it. Relays that pipeline, greylist, know only `HELO`, lack 8BITMIME or SMTPUTF8, or hang or drop after taking a mail. Bad mail settings. TLS on port 465 wasn't tried.
- Opening hours until memory ran short, which gave 503. Booking, canceling, matching and a restart still worked. A full disk wasn't tried.
- 64 guests at once searching 1,000,000 free times for a household of 16. Booking and logging in stayed quick.
- Among those 20,000 requests, a cancellation took under 3 s, or 16 s when the first half of the line fitted nothing. The two new weeks took 26 s.
- 25 odd account names, an `ADMIN_NAME` that a citizen already has (who isn't made an admin), and `DELETE /me` after ten minutes.
