fn march(day: Int) -> Date { Date.of(2027, 3, day) else panic("that's in March") }

fn noon(day: Int, office: Str = "tartu") -> Place {
  Place { office, counter: "1", day: march(day), start: calendar.first_quarter_of(march(day)) + 48 }
}

const anything: Preferences = Preferences { offices: ["tartu"], notice_hours: 0 }

// It's noon on Monday the 1st, or `late` after that, and the appointment is on the 10th.
fn takes(wants: Preferences, place: Place, late: Duration = 0s) -> Bool {
  request = StandingRequest { ticket: "1", since: Moment.epoch(), wants }
  Appointment { place: noon(10), size: 1, request }.prefers(
    place,
    calendar.start_of(noon(1).start) + late,
  )
}

test "only an earlier time that hasn't begun, at a listed office, is preferred" {
  expect takes(anything, noon(9))
  expect not takes(anything, noon(each(1, 10, 11)))
  expect not takes(anything, noon(9, "narva"))
  expect not Appointment { place: noon(10), size: 1 }.prefers(noon(9), Moment.epoch())
}

test "exactly the notice or the gain that was asked for is enough" {
  notice = Preferences { ..anything, notice_hours: 24 }
  expect takes(notice, noon(2)) and not takes(notice, noon(2), late: 1ms)
  gain = Preferences { ..anything, min_gain_hours: 48 }
  expect takes(gain, noon(8)) and not takes(gain, Place { ..noon(8), start: noon(8).start + 1 })
}

test "a day has to be within the dates, and on one of the weekdays" {
  wants = Preferences {
    ..anything,
    first_day: march(3),
    last_day: march(8),
    weekdays: [:wed, :mon, :tue],
  }

  expect [2, 3, 4, 5, 6, 7, 8, 9].filter(day => takes(wants, noon(day))) == [3, 8]
}
