// Counts in a calendar's working days, without stepping through them. The working days are numbered
// in order, so that counting is adding to a day's number. The days here may be outside `Day`.

part proofs/workdays

import ./calendar { Calendar, Weekday }

// Weeks run from Sunday to Saturday, and day 0 was a Thursday.
const first_sunday = -4

// A calendar's week, without its holidays.
type Week {
  // The weekdays that are open, in order, with 0 for Sunday.
  open: List<Int>,
}
  claim is_week(@open)

// The number of the first open weekday from this day on.
fn Week.number_of(self, day: Int) -> Int {
  claim result == @tally(day)

  weekday = (day - first_sunday).floor_mod(7)
  (day - first_sunday).floor_div(7) * @open.size + @open.partition_point(open => open < weekday)
}

fn Week.day_numbered(self, number: Int) -> Int {
  claim @is_open(result) and @tally(result) == number

  first_sunday + number.floor_div(@open.size) * 7 + @open[number.floor_mod(@open.size)]
}

// A holiday on an open weekday, with the number of the next working day.
data Holiday { day: Int, next_number: Int }

pub type Workdays {
  pub readonly source: ProofOnly<Calendar>,
  week: Week,
  // In rising order.
  holidays: List<Holiday>,
}
  claim are_numbered(@holidays, @week) and is_made_from(@source, @week, @holidays)

pub spec fn sources_of(all: [Frozen<Workdays>]) -> [Calendar] { all.map(each => each.source) }

// None if the calendar is closed all week.
pub fn Workdays.of(source: Calendar) -> Workdays? {
  claim (result is none) == source.is_closed_all_week()
  claim if result is some(made) { made.source == source }

  open = Weekday.all.filter(weekday => not source.closed_on.has(weekday)).map(each => Int(each))
  if open.is_empty() { return none }
  week = Week { open }

  var days = source.holidays.filter(day => open.has((day - first_sunday).floor_mod(7))).sorted()
  days.dedup()
  holidays = List.filled_by(days.size, at => {
    Holiday { day: days[at], next_number: week.number_of(days[at]) - at }
  })

  Workdays { source: proof_only(source), week, holidays }
}

// The number of the first working day from this day on.
fn Workdays.number_of(self, day: Int) -> Int {
  claim result == @tally(day)

  @week.number_of(day) - @holidays.partition_point(holiday => holiday.day < day)
}

fn Workdays.day_numbered(self, number: Int) -> Int {
  claim @source.is_open(result) and @tally(result) == number

  skipped = @holidays.partition_point(holiday => holiday.next_number <= number)
  day = @week.day_numbered(number + skipped)
  proof skips_holidays(self, number, skipped, day)
  day
}

// Goes forward to a working day if this isn't one, and then that many working days on, or back.
pub fn Workdays.plus(self, day: Int, count: Int) -> Int {
  claim result == @source.plus(day, count)

  reached = @day_numbered(@number_of(day) + count)
  proof tallies_agree(self, day)
  reached
}

pub fn Workdays.on_or_after(self, day: Int) -> Int {
  claim result == @source.on_or_after(day)

  @plus(day, 0)
}

pub fn Workdays.on_or_before(self, day: Int) -> Int {
  claim result == @source.on_or_before(day)

  @plus(day + 1, -1)
}
