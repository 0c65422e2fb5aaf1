// Dates, and the calendars that say which of them are working days.

part proofs/calendar

import time

// A date in the years 0 to 9999, as a count of days from 1970-01-01.
pub type Day = time.DayNumber

// Go fills in a date that's left out with 1970-01-01, or with the year 1 if it came from a Time.
pub fn is_missing(day: Day) -> Bool { day <= 0 }

// The length of the years 0 to 9999.
export const max_days = 3_652_424

pub type Days = Int where 0 <= it <= max_days

pub type Weekday = sunday | monday | tuesday | wednesday | thursday | friday | saturday

// When people don't work. Both lists may have repeats, and be in any order.
pub data Calendar { name: Text, closed_on: List<Weekday> = [], holidays: List<Day> = [] }

// Which calendar some work follows. `office` is the one that's named as the office that the task
// was requested for, even after the hire moves.
pub type CalendarChoice = every_day | named(Text) | office

// What work with no calendar goes by.
pub const always_open = Calendar { name: "" }

// The rest says what counting in working days means, a day at a time. workdays.stet does it
// quickly.

pub spec fn weekday_of(day: Int) -> Weekday {
  match day.floor_mod(7) {
    0 => :thursday
    1 => :friday
    2 => :saturday
    3 => :sunday
    4 => :monday
    5 => :tuesday
    else => :wednesday
  }
}

pub spec fn Calendar.is_closed_on(self, day: Int) -> Bool {
  @closed_on.has(weekday_of(day)) or any holiday in @holidays { holiday == day }
}

pub spec fn Calendar.is_closed_all_week(self) -> Bool {
  every weekday: Weekday { @closed_on.has(weekday) }
}

// A calendar that's closed all week is refused. It's let off here so that every search has an end.
pub spec fn Calendar.is_open(self, day: Int) -> Bool {
  opaque
  not @is_closed_on(day) or @is_closed_all_week()
}

// The number of working days from day 0 up to this one, which is negative for an earlier day.
pub spec fn Calendar.tally(self, day: Int) -> Int {
  opaque

  decreases day.abs()

  if day > 0 {
    @tally(day - 1) + if @is_open(day - 1) { 1 } else { 0 }
  } else if day < 0 {
    @tally(day + 1) - if @is_open(day) { 1 } else { 0 }
  } else {
    0
  }
}

pub spec fn Calendar.on_or_after(self, day: Int) -> Int {
  opaque

  decreases @search_limit(day)
  claim result >= day and @is_open(result) and @tally(result) == @tally(day)

  if @is_open(day) { day } else { @on_or_after(day + 1) }
}

pub spec fn Calendar.on_or_before(self, day: Int) -> Int {
  opaque

  decreases @search_limit_back(day)
  claim result <= day and @is_open(result) and @tally(result) == @tally(day + 1) - 1

  if @is_open(day) { day } else { @on_or_before(day - 1) }
}

// Goes forward to a working day if this isn't one, and then that many working days on, or back.
pub spec fn Calendar.plus(self, day: Int, count: Int) -> Int {
  opaque

  decreases count.abs()
  claim @is_open(result) and @tally(result) == @tally(day) + count

  if count > 0 {
    @on_or_after(@plus(day, count - 1) + 1)
  } else if count < 0 {
    @on_or_before(@plus(day, count + 1) - 1)
  } else {
    @on_or_after(day)
  }
}
