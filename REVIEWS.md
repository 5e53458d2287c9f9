# Reviews

## 2027-01-08, at 22d5d96

### Bug
**Someone who signs up with an email address as their name can't be made a clerk.**
- Input: `POST /join` with `{"name":"mari@example.com","password":"a long phrase here"}`, which gives 200. She can log in and book. The admin then sends `PUT /clerks/mari@example.com`.
- Right answer: 204, and she's a clerk. NOTES.md lets anyone sign up with a name, README.md has the admin appoint clerks by name, and neither sets any names apart. A work address is a likely name for a clerk. If such names aren't meant to work, she or the admin should be told so.
- What it did: 404 `not_found`, "it wasn't found", as if there were no such account. Writing the `@` as `%40` gives the same. `mari.tamm`, `Jüri` and `a b` all give 204.

### For the owner to decide
Each of these was seen, and follows from something that NOTES.md or README.md says. The worst are first.

1. **A relay that's set up wrongly can lose every notice.** Ann has a confirmed address, and is moved from 19 to 12 March. The relay answers `RCPT TO` with `550 5.1.8 <a@example.com>: Sender address rejected: Domain not found`. Her `mail` is `failed` at once, and mending the relay and restarting sends nothing. `550 5.7.1 Authentication required` and `554 5.7.1 Client host rejected` also fail a notice at that step. NOTES.md says both that a 5xx to the address is final, and that a notice keeps waiting if the relay refuses the sender or asks for a login. Here both apply, and the first wins. Should such a notice wait, or should clerks be able to send it again?
2. **Someone can lose an appointment without ever hearing of it.** Ann has 19 March, and asks for an hour's notice. She's moved to 12:15 on 1 March while the relay is down for two hours. She never gets a mail. By the next evening she has no appointment, and isn't in the clerks' `unseen=true` list. She'll come on 19 March. Should a missed move that nobody acknowledged be mailed anyway, or be kept for longer?
3. **Someone booked in removed hours isn't told** (the open question in NOTES.md). They're still shown as `booked`, with no news, so `unseen=true` doesn't find them. The reply only counts them. A household of two there can't drop one person and keep its start (409 `unavailable`). If a clerk adds a closure and lifts it, they stay `closed`, with its reason, though no closure is listed.
4. **One office's matching can cost someone at another their time.** An office with 100 counters and 10,000 requests for Saturdays only opens a year of weekdays, 09:00 to 17:00. That took 139 s to match, against 7 s with no requests. A request left meanwhile at another office was still untried after 60 s, and someone with no request then booked the free time that it wanted. Writes stayed quick, and `/healthz` gave 200. This is an extreme load: a year at one counter took under 2 s.
5. **A household can be passed again and again.** Two neighboring times were canceled 0.3 s apart. They went to two single people, and the household of two at the head of the line stayed where it was.
6. **`keep` on news of a closure leaves the citizen with no usable time.** It pauses a request that says `later_if_closed`, so they weren't moved when later hours opened.
7. **Without `SMTP`, changing a phone number costs a confirmed address.** Sending both gives 409 `no_mail`, and sending only the number removes the address.

### What else was tried, with no bug found
This was on the built server, apart from the passing of hours and days, which was simulated (as was 2 above).
- 9,750 random events, with 643 moves and 15 kills, against a new model written for this review. They mixed opening, removing, closing, lifting, booking, canceling, requests and `keep`, for households of up to four.
- Both clock changes, the years 0 and 9999, odd offsets, names and cursors, and the edges of the limits on days, people, requests and codes.
- Guests, citizens and a dismissed clerk on the clerks' routes. Idempotency keys that were repeated, reused or someone else's. Twenty people booking one time, and two admins leaving at once.
- 29 odd email addresses, and 17 answers from the relay. Mail over TLS wasn't tried.
- Removing, closing and reopening the time of an appointment that's under way, and replacing it three days later.
- Data reached through a link, a second server on the same data, and a journal cut in half. The last two are refused with a clear error.
- A cancellation, a closure and new hours among 10,000 requests at ten counters. None took over 3 s.

### What's called proved
These six slips were made together in a copy, and `stet prove` still passed. The tests weren't run on it. None is in the program, and README.md now says where each of those proofs stops.
- Lifting a closure puts removed hours back.
- The matching offers one quarter hour without the free time around it.
- Pausing a request by rebooking changes its preferences.
- `PUT /me/contact` confirms an address without its code.
- The relay is given another recipient than the notice's.
- Every weekday is off by one.
