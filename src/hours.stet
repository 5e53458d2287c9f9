// The routes by which clerks open and remove a counter's hours, and anyone finds the times that are
// free.
import error
import json { Json }
import time { Date, TimeOfDay }
import server/http { Anyone, Request, Response, Staff }
import server/verbs { Verbs }
import ./appointment { HouseholdSize, Place }
import ./calendar { Quarter, Weekdays }
import ./marks { Mark }
import ./state { ClosureCache, database, max_slots_per_change, new_chain }
import ./views { PageSize, PlaceView }

const max_days_ahead = 731

pub fn add_routes(edit router: http.Router<Text>) {
  router.write("POST /counters/:counter/hours", open_hours)
  router.write("POST /counters/:counter/hours/remove", remove_hours)
  router.read("GET /offices/:office/times", list_times)
}

type WallTime = TimeOfDay
  where it.minute % 15 == 0 and it.second == 0 and it.ms == 0, "must be on a quarter hour"

data OpeningHours is Json {
  first_day: Date,
  last_day: Date,
  weekdays: Weekdays = [:mon, :tue, :wed, :thu, :fri],
  opens: WallTime,
  closes: WallTime,
}

// The quarters in these hours that haven't begun, each with its day.
fn OpeningHours.quarters(self, now: Moment) -> List<(Date, Quarter)> {
  today = calendar.day_at(now)
  error.check(@opens < @closes, "A counter has to open before it closes.")
  error.check(@first_day <= @last_day, "The last day is before the first.")
  error.check(
    time.days_between(today, @last_day) <= max_days_ahead,
    "Hours can be opened up to two years ahead.",
  )

  var quarters = List<(Date, Quarter)>()
  for day in (if @first_day < today { today } else { @first_day }).through(@last_day) {
    if not @weekdays.has(calendar.weekday_of(day)) { continue }
    for quarter in calendar.quarter_on(day, @opens)..calendar.quarter_on(day, @closes) {
      if quarter > calendar.quarter_at(now) { quarters.push((day, quarter)) }
    }
  }

  error.check(quarters.size <= max_slots_per_change, "Open fewer days at once.", "too_many_slots")
  quarters
}

data Opened is Json { slots_added: Int }

fn open_hours(clerk: Staff<Text>, request: Request, counter: Str, hours: OpeningHours) -> Response {
  database.write(request, clerk, (state, tx) => {
    office = error.found(state.counters.get(counter)).office
    chain = new_chain(edit tx, :new_hours)
    closures = state.closures_at(office)
    var slots_added = 0, restored = List<Mark>()
    spec before = state.schedule
    for (day, start) in hours.quarters(tx.now) {
      invariant state.schedule.has_only_marked_with_news(before)

      if closures.any(closure => closure.covers(counter, start)) { continue }
      opening = state.schedule.open(Place { office, counter, day, start }, chain)
      if opening != :already_open { slots_added += 1 }
      if opening == :restored { restored.push(Mark { key: (counter, start), reason: none }) }
    }

    // A slot stayed closed if its closure was lifted while it was removed.
    marks.set(edit state, edit tx, restored, chain)
    http.json_of(200, Opened { slots_added })
  })
}

// `appointments_kept` is left out unless some appointments have time in the hours.
data Removed is Json { slots_removed: Int, appointments_kept: Int? }

fn remove_hours(
  clerk: Staff<Text>,
  request: Request,
  counter: Str,
  hours: OpeningHours,
) -> Response {
  database.write(request, clerk, (state, tx) => {
    if not state.counters.has(counter) { fail error.not_found() }
    var slots_removed = 0, holders = Set<Text>()
    for (_, start) in hours.quarters(tx.now) {
      if state.schedule.remove((counter, start)) { slots_removed += 1 }
      if state.schedule.slots.get((counter, start))?.use is some(:booked(citizen)) {
        holders.add(citizen)
      }
    }

    appointments_kept: Int? = if holders.is_empty() { none } else { holders.size }
    http.json_of(200, Removed { slots_removed, appointments_kept })
  })
}

data Search is http.Query {
  people: HouseholdSize = 1,
  first_day: Date?,
  cursor: Text = "",
  limit: PageSize = 100,
}

data Times is Json { times: List<PlaceView>, next: Text? }

fn list_times(_: Anyone, request: Request, office: Str, search: Search) -> Times {
  soonest = calendar.quarter_at(Clock.now()) + 1
  first = max(soonest, search.first_day.map(calendar.first_quarter_of) else soonest)
  database.read(request, state => {
    if not state.offices.has(office) { fail error.not_found() }
    slots = state.schedule.slots.all_by(it => it.public).under(office).from((office, first))
    var closures = ClosureCache {}
    page = slots.page(search.cursor, search.limit, (key, slot) => {
      place = slot.place(key)
      if not state.can_book(citizen: none, place, search.people, edit closures) { return none }
      views.of_place(place)
    })

    Times { times: page.items, next: page.next }
  })
}
