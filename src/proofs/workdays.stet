// Why the days' numbers differ just as their tallies do.

part of workdays

spec fn is_week(open: [Int]) -> Bool {
  open.size > 0 and every j, weekday in open {
    0 <= weekday < 7 and every i in 0..j { open[i] < weekday }
  }
}

spec fn Week.is_open(self, day: Int) -> Bool { @open.has((day - first_sunday).floor_mod(7)) }

spec fn Week.tally(self, day: Int) -> Int {
  opaque
  weekday = (day - first_sunday).floor_mod(7)
  (day - first_sunday).floor_div(7) * @open.size + @open.count(open => open < weekday)
}

proof fn week_steps(week: Week, day: Int) {
  claim week.tally(day + 1) == week.tally(day) + if week.is_open(day) { 1 } else { 0 }
}

spec fn are_numbered(holidays: [Holiday], week: Week) -> Bool {
  opaque
  every j, holiday in holidays {
    week.is_open(holiday.day)
      and holiday.next_number == week.tally(holiday.day) - j
      and every i in 0..j { holidays[i].day < holiday.day }
  }
}

spec fn is_made_from(source: Calendar, week: Week, holidays: [Holiday]) -> Bool {
  opaque
  every weekday: Weekday {
    week.open.has(Int(weekday)) == not source.closed_on.has(weekday)
  }
    and every holiday in holidays {
      any day in source.holidays { day == holiday.day }
    }
    and every day in source.holidays {
      if week.is_open(day) {
        any holiday in holidays { holiday.day == day }
      }
    }
}

spec fn Workdays.tally(self, day: Int) -> Int {
  @week.tally(day) - @holidays.count(holiday => holiday.day < day)
}

proof fn same_days_are_open(days: Workdays, day: Int) {
  claim days.source.is_open(day)
    == (days.week.is_open(day) and not any holiday in days.holidays { holiday.day == day })
}

proof fn holidays_step(holidays: [Holiday], day: Int) {
  require every j in 0..holidays.size {
    every i in 0..j { holidays[i].day < holidays[j].day }
  }

  decreases holidays.size
  claim holidays.count(holiday => holiday.day < day + 1)
    == holidays.count(holiday => holiday.day < day)
      + if holidays.any(holiday => holiday.day == day) { 1 } else { 0 }

  if holidays.size > 0 { holidays_step(holidays[..holidays.size - 1], day) }
}

proof fn tallies_agree(days: Workdays, day: Int) {
  decreases day.abs()
  claim days.tally(day) - days.tally(0) == days.source.tally(day)

  if day != 0 {
    earlier = if day > 0 { day - 1 } else { day }
    tallies_agree(days, if day > 0 { day - 1 } else { day + 1 })
    week_steps(days.week, earlier)
    holidays_step(days.holidays, earlier)
    same_days_are_open(days, earlier)
    calendar.tally_steps(days.source, earlier)
  }
}

// Skipping just the holidays that come before a number leads to the working day that has it.
proof fn skips_holidays(days: Workdays, number: Int, skipped: Int, day: Int) {
  require 0 <= skipped <= days.holidays.size
  require skipped == 0 or days.holidays[skipped - 1].next_number <= number
  require skipped == days.holidays.size or days.holidays[skipped].next_number > number
  require days.week.is_open(day), days.week.tally(day) == number + skipped
  claim days.source.is_open(day) and days.tally(day) == number

  prove every holiday in days.holidays[..skipped] { holiday.day < day }
  prove every holiday in days.holidays[skipped..] { holiday.day > day }

  same_days_are_open(days, day)
}
