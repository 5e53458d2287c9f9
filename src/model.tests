// A plain model of the rules in NOTES.md, which judges a move by trying every request at every
// time. matching.tests holds a Schedule to it, and routes.tests the whole server.
import random
import time { Date }
import ./appointment { Preferences }
import ./calendar { Weekday }

// Counters 0 and 1 are in office 0, and counter 2 is in office 1. Each can be staffed on three
// days, and time is counted from the start of the first, which is Thursday 2027-03-04.
pub data Cell { counter: Int, quarter: Int }

pub fn date_of(day: Int) -> Date { Date.of(2027, 3, 4 + day) else panic("that's in March") }

pub fn Cell.day(self) -> Int { @quarter / 96 }
pub fn Cell.office(self) -> Text { "office {@counter / 2}" }

pub fn Cell.run_of(self, size: Int) -> List<Cell> {
  List.filled_by(size, i => Cell { counter: @counter, quarter: @quarter + i })
}

// `number` counts the changes that have been news, so that each has its own.
pub data Unseen { number: Int, kind: Text, was: Cell }

pub data Party {
  first: Cell,
  size: Int,
  wants: Preferences? = none,
  turn: Int = 0,
  is_paused: Bool = false,
  news: Unseen? = none,
}

pub fn Party.cells(self) -> List<Cell> { @first.run_of(@size) }

pub data Model {
  staffed: List<Cell> = [],
  closed: List<Cell> = [],
  removed: List<Cell> = [],  // These were staffed once, and a party may still be in them.
  parties: Map<Text, Party> = Map(),
  minute: Int = 0,
  news_count: Int = 0,
}

pub fn Model.is_open(self, cell: Cell) -> Bool { @staffed.has(cell) and not @removed.has(cell) }

pub fn Model.open(edit self, cell: Cell) {
  _ = @staffed.push_unique(cell)
  @removed.retain(other => other != cell)
}

pub fn Model.holder_of(self, cell: Cell) -> Text? {
  @parties.keys().first_where(name => @parties[name].cells().has(cell))
}

pub fn Model.is_free(self, cell: Cell, name: Str) -> Bool {
  @is_open(cell)
    and not @closed.has(cell)
    and @parties.all((other, party) => other == name or not party.cells().has(cell))
}

pub fn Model.is_closed(self, party: Party) -> Bool { party.cells().any(cell => @closed.has(cell)) }

fn Model.fits(self, name: Str, party: Party, first: Cell) -> Bool {
  wants = party.wants else return false
  if party.is_paused { return false }
  (ahead, gain) = (first.quarter * 15 - @minute, (party.first.quarter - first.quarter) * 15)
  wants.offices.has(first.office())
    and wants.weekdays.has([Weekday.thu, :fri, :sat][first.day()])
    and not (wants.first_day is some(soonest) and date_of(first.day()) < soonest)
    and not (wants.last_day is some(latest) and date_of(first.day()) > latest)
    and ahead > 0
    and ahead >= wants.notice_hours * 60
    and ((gain > 0 and gain >= wants.min_gain_hours * 60)
      or (@is_closed(party) and wants.later_if_closed))
    and first.run_of(party.size).all(cell => @is_free(cell, name))
}

// Whether a request from before `turn` could use this cell.
pub fn Model.is_wanted(self, cell: Cell, turn: Int = Int.max_value()) -> Bool {
  @parties.any(
    (name, party) => party.turn < turn and any back in 0..party.size {
      @fits(name, party, Cell { ..cell, quarter: cell.quarter - back })
    }
  )
}

// The earliest start that a request could use. A tie goes to the office that it lists first.
pub fn Model.first_choice(self, name: Str) -> Cell? {
  party = try @parties.get(name)
  wants = try party.wants
  starts = @staffed.filter(cell => @fits(name, party, cell))
  starts.min_by(cell => (cell.quarter, cell.office() != wants.offices[0], cell.counter))
}

pub fn Model.tell(edit self, name: Str, kind: Str) {
  @news_count += 1
  was = copy @parties[name].news?.was else @parties[name].first
  @parties[name].news = Unseen { number: @news_count, kind, was }
}

// Follows an automatic move, which has to be preferred and fair.
pub fn Model.move(edit self, name: Str, from: Cell, to: Cell) {
  party = copy @parties.get(name) else panic("only a party can move")
  expect from == party.first
  expect @fits(name, party, to)
  expect not to.run_of(party.size).any(cell => @is_wanted(cell, party.turn))
  @tell(name, "moved")
  @parties[name].first = to
}

pub fn random_preferences(edit rng: random.Rng) -> Preferences {
  Preferences {
    offices: if rng.below(2) == 0 { ["office 1", "office 0"] } else { ["office {rng.below(2)}"] },
    notice_hours: [0, 0, 9, 33][rng.below(4)],
    weekdays: if rng.below(3) == 0 { [:fri] } else { [:thu, :fri, :sat] },
    first_day: if rng.below(5) == 0 { date_of(1) } else { none },
    last_day: if rng.below(5) == 0 { date_of(1) } else { none },
    min_gain_hours: [0, 0, 1, 24][rng.below(4)],
    later_if_closed: rng.below(2) == 0,
  }
}
