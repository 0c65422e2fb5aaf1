import time

// A date in the years 0 to 9999, as a count of days from 1970-01-01.
pub type Day = time.DayNumber

// A number of calendar days, up to the length of the whole calendar.
pub type Days = Int where 0 <= it <= 3_652_424
