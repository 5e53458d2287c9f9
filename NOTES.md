# Notes

## Rules that must always hold
1. I'm only moved to a time that I said I'd prefer: an earlier one, at one of my offices, on one of my days, with the notice that I need.
2. A move never leaves me with no appointment, or with two.
3. My household is seen back to back at one counter, and nobody else is given our time.
4. When time opens, it goes to whoever has waited longest among those that it fits.
5. A vacancy becomes public only after every standing request has been tried.
6. Every automatic move is recorded in its chain, and the record never changes.
7. Only I and the clerks can see my appointment, and only clerks can change counters and closures.
8. Only I can change, pause or resume my request, and nobody can jump the line.
9. My appointment is closed only because a closure covered some of its time, and it has a name for each of its people.
10. When I replace a closed appointment with a later one, I'm not moved from it until I send my request again, and I lose no place in the line.
11. The last admin can't be deleted, even if two try to leave at once.
12. Whenever my appointment is moved, closed or reopened, it has news until that very change is acknowledged, or I rebook or cancel. If I keep a time, it's the one that I was shown.
13. A crash may repeat a notice, but never loses one, and an older notice is never sent after a newer.
14. Only I and the clerks see my news and contact details, and notices go only to the address that I've confirmed.
15. Once hours are removed, nobody can book them or be moved into them until a clerk opens them again.
16. Removing hours takes out no other time, at that counter or any other, and leaves every appointment as it was.
17. Unless a move has been acknowledged, or I've rebooked or canceled, I and the clerks can still see it on the day that I expected to come.
18. Setting the clock back never makes a notice wait for it to catch up.
19. Nobody is given time inside a closure, whatever the clock has done.

## Other rules
- There's no eID. Anyone can sign up with a name and a password, and the names in a household aren't checked. So one person with two accounts can hold two appointments.
- No clerk or admin can cancel someone's appointment, pause their request or remove their account. So someone with many accounts can book a whole office.
- An admin can't be dismissed, and no password can be changed or reset, even by a new `ADMIN_PASSWORD`.
- There's one kind of appointment, which takes 15 minutes a person at any counter.
- A closure keeps the appointments in it, marked as closed.
- A better office never justifies a time that isn't earlier. A request's offices and days only narrow which times will do.
- A request stands after a move. `min_gain_hours` is 0 unless it's sent, so one cancellation may move thousands of people by a quarter hour each, and give them all news.
- A request's place in the line is from when it was first left. Editing it or being moved keeps that place, and withdrawing it or canceling the appointment loses it.
- Rebooking to a later time ends the request, which would otherwise move the citizen straight back. If the old time was closed, the request is paused instead. Rebooking to the same or an earlier start neither pauses nor resumes one, and nor does an automatic move.
- A rebooking is compared with where the appointment is now, even if its citizen hasn't seen the news. So sending the old booking again after a move, or replacing a time that has just been reopened with a later one, ends the request and loses its place.
- A paused request keeps its preferences, its `waiting_since` and its place. It wants no time at all, even if the appointment is closed again, and it ends as any other does.
- A resumed request is tried as any edited one is, and "earlier" means earlier than the appointment that its citizen now has.
- Moves are made just after the change that opened the time, and not in its reply. Until then the time is held, so it isn't listed and can't be booked.
- When several times are open, the earliest is offered first, together with the free time on both sides of it. Whoever takes it gets the earliest start there that suits them.
- All offices share one matching job. It offers all held time before it tries a new request, so a long chain at one office delays the others. Meanwhile anyone can book a public time that a new request would have taken.
- Limits are per account, so someone with many accounts can keep the matching busy, and delay the trying of newer requests.
- `GET /healthz` doesn't fail when the matching is stuck or behind, since booking and canceling still work. Only the log says so, and the wait that it gives is counted from 1970.
- Time isn't saved up for a household. A gap that's too short for it goes to the next in line, or to the public, so a household can be passed again and again.
- A new or edited request is also tried against the times that are already public. A tie goes to the office that it lists first.
- If the clock is set back, matching goes on and the line keeps its order. A request that has been tried isn't tried again against the public times, though it may now have notice enough for one.
- Time that a corrected clock brings back follows the closures that are listed within a minute, with the usual news and offers, and the matching waits for that. What a fast clock caused to be forgotten stays forgotten, so a forgotten closure no longer closes anything.
- Setting the clock back by more than 30 days signs people out.
- A counter closes by 23:45, so no appointment runs past midnight.
- Hours aren't opened inside a closure, so a clerk who lifts it has to open those again. Opening the same hours twice adds nothing.
- Lifting a closure reopens only the time that hasn't passed or been removed. So someone who missed their appointment because of it still sees it as closed, and so does someone whose hours are gone.
- Booked time counts in `slots_removed` when it's removed, and in `slots_added` if it's opened again. Opening it again also reopens an appointment that stayed closed only because it was removed.
- Removed time can't be taken again even by the household that has it. So they can't rebook the same time to change their names, or slide to a start that would use some of it.
- Offices and counters are never deleted, since the record of moves names them. A closure takes one out of use.
- A day after it ends, an appointment is forgotten with its names and any request, and so is a closure. A closed appointment is forgotten 90 days (of 24 hours) after its end. The record of moves is kept for good, and has account ids but no names.
- An appointment whose news has a later `was` is also kept until a day after it would have ended there. The clerks' `day` finds it under its real day, and not that of `was`.
- Those go at the next hourly clearing, and never sooner. One clearing forgets about 10,000 quarter hours at most, and leaves the rest to the next.
- The reply to a write with an `idempotency-key` is kept for a day, with any names or contact details in it, even if those are removed.
- Deleting an account cancels its appointment, and deletes its contact details.
- A closure is only news if it closes an appointment that was open, and lifting one only if no other still covers it. So `reason` stays that of the closure that closed it, even once that one is lifted.
- An appointment that was saved before there was news counts as acknowledged where it stood.
- `keep` pauses a request whatever the news is, even `closed`, so `later_if_closed` then finds no other time. Acknowledging without it neither pauses nor resumes one.
- `keep` on the clerks' route gives 400 even if it's false, and either route gives 404 if there's no appointment.
- `mail` is about the address that's confirmed now. So it goes back to `none` when that's replaced or removed, and news that still stands is mailed again to the next one.
- An address is compared exactly as it's written, so another spelling needs a new code. Only the latest code works, and its hour runs from when it was asked for.
- The five codes are counted over the last 60 minutes, whatever their addresses. That hour and a code's own go by the clock, so setting it back makes them longer. A `PUT /me/contact` that's refused changes nothing, not even the phone number.
- `MAIL_GAP` runs from when the relay took the citizen's last notice, whatever appointment or address that was for. Codes don't count, and aren't held back by it.
- `notice_hours` counts from the move, and not from its notice. So with 0, a notice that waits for `MAIL_GAP` can come after the start.
- If the clock is set back, a waiting notice goes within `MAIL_GAP` and two minutes, so its gap may start again. Waiting notices and codes are tried again then, and at each start.
- A refusal is for good if it's a 5xx to the address or the message, unless it's a 530 or its text begins with the status 5.1.7, 5.1.8 or 5.7.x. Those, and any refusal of the connection or the sender, count as the service's fault, so the notice or the code keeps waiting.
- A relay has 30 seconds to answer each step, and three minutes in all to confirm a mail. If it doesn't, or the server crashes first, the notice counts as not sent, so the next try may repeat it or come within `MAIL_GAP`.
- Up to 100 notices are tried at once. So if the relay hangs while many more are waiting, they take turns, and each may be tried less often than every five minutes.
- If the server is restarted without `SMTP`, confirmed addresses stay, and their notices are `waiting` until it's set again. A citizen then can't change their phone number without giving up their address.
- News isn't mailed once its appointment is over, even a closed one, and would also have been over at `was`. Between those two ends, a notice of any kind says that the time has passed, and to book another if they weren't seen.
- A notice that has been given up stays `failed`, even if that was by a fast clock or an older build.
