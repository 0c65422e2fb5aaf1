// Counts in a calendar's working days, without stepping through them. The working days are numbered
// in order, so that counting is adding to a day's number. The days here may be outside `Day`.

import ./calendar { Calendar, Weekday }

// Weeks run from Sunday to Saturday, and day 0 was a Thursday.
const first_sunday = -4

// A calendar's week, without its holidays.
type Week {
  // The weekdays that are open, in order, with 0 for Sunday.
  open: List<Int>,
}

// The number of the first open weekday from this day on.
fn Week.number_of(self, day: Int) -> Int {
  weekday = (day - first_sunday).floor_mod(7)
  (day - first_sunday).floor_div(7) * @open.size + @open.partition_point(open => open < weekday)
}

fn Week.day_numbered(self, number: Int) -> Int {
  first_sunday + number.floor_div(@open.size) * 7 + @open[number.floor_mod(@open.size)]
}

// A holiday on an open weekday, with the number of the next working day.
data Holiday { day: Int, next_number: Int }

// The holidays are in rising order.
pub type Workdays { week: Week, holidays: List<Holiday> }

// None if the calendar is closed all week.
pub fn Workdays.of(source: Calendar) -> Workdays? {
  open = Weekday.all.filter(weekday => not source.closed_on.has(weekday)).map(each => Int(each))
  if open.is_empty() { return none }
  week = Week { open }

  var days = source.holidays.filter(day => open.has((day - first_sunday).floor_mod(7))).sorted()
  days.dedup()
  holidays = List.filled_by(days.size, at => {
    Holiday { day: days[at], next_number: week.number_of(days[at]) - at }
  })

  Workdays { week, holidays }
}

// The number of the first working day from this day on.
fn Workdays.number_of(self, day: Int) -> Int {
  @week.number_of(day) - @holidays.partition_point(holiday => holiday.day < day)
}

fn Workdays.day_numbered(self, number: Int) -> Int {
  @week.day_numbered(number + @holidays.partition_point(holiday => holiday.next_number <= number))
}

// Goes forward to a working day if this isn't one, and then that many working days on, or back.
pub fn Workdays.plus(self, day: Int, count: Int) -> Int { @day_numbered(@number_of(day) + count) }

pub fn Workdays.on_or_after(self, day: Int) -> Int { @plus(day, 0) }

pub fn Workdays.on_or_before(self, day: Int) -> Int { @plus(day + 1, -1) }
