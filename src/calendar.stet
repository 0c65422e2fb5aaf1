// Dates, and the calendars that say which of them are working days.

import time

// A date in the years 0 to 9999, as a count of days from 1970-01-01.
pub type Day = time.DayNumber

// A number of days, up to the length of all those years.
pub type Days = Int where 0 <= it <= 3_652_424

pub type Weekday = sunday | monday | tuesday | wednesday | thursday | friday | saturday

// When people don't work. Both lists may have repeats, and be in any order.
pub data Calendar { name: Text, closed_on: List<Weekday> = [], holidays: List<Day> = [] }

// Which calendar some work follows. `office` is the one that's named as the office that the task
// was requested for, even after the hire moves.
pub type CalendarChoice = every_day | named(Text) | office

// What work with no calendar goes by.
pub const always_open = Calendar { name: "" }
