# Notes

## Rules that must always hold
1. I'm only moved to a time that I said I'd prefer: at one of my offices, on one of my days, with the notice that I need. It's earlier, unless mine is closed and I've allowed a later one.
2. A move never leaves me with no appointment, or with two.
3. My household has a name for each of its people, and is seen back to back at one counter. Nobody else is given our time.
4. Nobody can jump the line. Time that opens goes to whoever has waited longest among those that it fits, and becomes public only after every standing request has been tried.
5. Only I can change, pause or resume my request. If I replace a closed appointment with a later one, I'm not moved from it until I send my request again, and I lose no place in the line.
6. Every automatic move is recorded in its chain, and the record never changes.
7. Nobody is given time inside a closure, whatever the clock has done. My appointment is closed only because a closure covered some of its time.
8. Nobody is given removed hours until a clerk opens them again. Removing them takes out no other time, and leaves every appointment as it was.
9. Whenever my appointment is moved, closed or reopened, it has news until that very change is acknowledged, or I rebook or cancel. Until then, it's still there on the day that I expected to come. If I keep a time, it's the one that I was shown.
10. Notices go only to the address that I've confirmed, and never an older one after a newer. A crash may repeat one, but never loses one, and none waits for a clock that was set back to catch up.
11. Only I and the clerks can see my appointment, news and contact details. Only clerks can change counters and closures.
12. The last admin can't be deleted, even if two try to leave at once.

## Other rules

### Accounts
- There's no eID. Anyone can sign up, a household's names aren't checked, and limits are per account. So someone with many accounts can book a whole office, or keep the matching busy and delay newer requests.
- No clerk or admin can cancel someone's appointment or remove their account. An admin can't be dismissed, and no password can be changed or reset, even by a new `ADMIN_PASSWORD`.

### Requests
- A request's offices and days only narrow which times will do, so a better office never justifies a time that isn't earlier.
- A request stands after a move. `min_gain_hours` is 0 unless it's sent, so one cancellation may move thousands of people by a quarter hour each, and give them all news.
- A request's place in the line, like its `waiting_since`, is from when it was first left. An edit, a move or a pause keeps it, and it's lost when the request is withdrawn or ends, or the appointment is canceled.
- A rebooking is compared with where the appointment is now, even if its citizen hasn't seen the news. So sending the old booking again after a move, or replacing a time that has just been reopened with a later one, ends the request.
- A paused request wants no time at all, even with `later_if_closed` when the appointment is closed, and it ends as any other does. `keep` pauses it whatever the news is, and acknowledging without that neither pauses nor resumes it. Once it's resumed, it's tried as an edited one is, against the appointment that its citizen now has.

### Matching
- Moves are made just after the change that opened the time, and not in its reply. Until then the time isn't listed, and can't be booked.
- The earliest held time is offered first, together with the free time on both sides of it. Time isn't saved up for a household, so one can be passed again and again.
- A new or edited request is tried against the public times, and a tie goes to the office that it lists first. That waits until all held time has been offered, at every office, and meanwhile anyone can book the time that it would have taken.
- `GET /healthz` doesn't fail when the matching is stuck or behind, since booking and canceling still work. Only the log says so, and the wait that it gives is counted from 1970.

### Hours and closures
- Any counter can see anyone, and closes by 23:45. Offices and counters are never deleted, but a closure takes one out of use.
- Opening hours adds nothing that's open already or inside a closure, so a clerk who lifts that closure has to open those again.
- Removed time can't be taken again even by the household that has it, whether to change their names or to slide to another start. Booked time counts in `slots_removed`, and in `slots_added` if it's opened again.
- Lifting a closure reopens only the time that hasn't passed or been removed. So an appointment that was missed because of it stays closed, and so does one in removed hours, until those are opened again.

### News and notices
- A closure is only news if it closes an appointment that was open, and lifting one only if no other still covers it. So `reason` stays that of the closure that closed it, even once that one is lifted.
- `keep` on the clerks' `seen` route gives 400 even if it's false, and either route gives 404 if there's no appointment.
- The clerks' `day` finds an appointment under its real day, and not that of `was`.
- `mail` is about the address that's confirmed now. It goes back to `none` when that's replaced or removed, and news that still stands is mailed again to the next one. Otherwise a notice that has `failed` stays so, even if a fast clock caused that.
- `MAIL_GAP` runs from when the relay took the citizen's last notice, whatever appointment or address that was for, and doesn't count or hold back codes. `notice_hours` counts from the move, so with 0, a notice that waits for the gap can come after the start.
- A notice of any kind that goes after its appointment has ended says that the time has passed, and to book another if they weren't seen.
- A relay has 30 seconds to answer each step, and three minutes in all. If it takes longer, or the server crashes first, the notice counts as not sent, so the next try may repeat it or come within `MAIL_GAP`. Up to 100 notices are tried at once, so if the relay hangs while many more wait, each may be tried less often than every five minutes.

### Contact details
- An address is compared exactly as it's written, so another spelling needs a new code. Only the latest code works, and its hour runs from when it was asked for. The five codes are counted over the last 60 minutes, whatever their addresses.
- A `PUT /me/contact` that's refused changes nothing, not even the phone number.
- If the server is restarted without `SMTP`, confirmed addresses stay, and their notices are `waiting` until it's set again. A citizen then can't change their phone number without giving up their address.

### Forgetting
- An appointment is forgotten with its names and any request, and a closure a day after it ends. They go at the next hourly clearing, which forgets about 10,000 quarter hours at most, and leaves the rest to the next.
- Deleting an account cancels its appointment, and deletes its contact details.
- The record of moves is kept for good, and has account ids but no names. The reply to a write with an `idempotency-key` is kept for a day, with any names or contact details in it, even if those are removed.

### When the clock is set back
- Time that comes back follows the listed closures, with the usual news and offers, and the matching waits for that. What a fast clock caused to be forgotten stays forgotten, so a forgotten closure closes nothing.
- The line keeps its order. A request that has been tried isn't tried again against the public times, though it may now have notice enough for one.
- Waiting notices and codes are tried again, as they are at each start, and a notice's `MAIL_GAP` may start again.
- A code's hour and the hour for five codes get longer, and a step of more than 30 days signs people out.
