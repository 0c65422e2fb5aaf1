import time
import ./calendar { Day }
import ./samples { march, oslo }

fn workdays_of(source: Calendar) -> Workdays {
  Workdays.of(source) else panic("it's closed all week")
}

test "counting skips weekends and holidays" {
  days = workdays_of(oslo)
  expect days.plus(march(19), 3) == march(24) and days.plus(march(22), 3) == march(30)
  expect days.plus(march(30), -1) == march(24) and days.plus(march(28), -1) == march(24)
  expect days.on_or_after(march(25)) == march(30) and days.on_or_before(march(29)) == march(24)
  expect days.on_or_after(march(24)) == march(24) and days.on_or_before(march(24)) == march(24)
}

test "only a calendar with all seven weekdays is closed all week" {
  expect Workdays.of(Calendar { name: "never", closed_on: copy Weekday.all }) is none
  days = workdays_of(Calendar { name: "repeats", closed_on: List.filled(7, Weekday.monday) })
  expect days.on_or_after(march(1)) == march(2)
}

test "with no calendar, every day counts" (day: i32, count: i32) {
  expect workdays_of(calendar.always_open).plus(day, count) == Int(day) + count
}

test "counting goes on past the years 0 and 9999" {
  days = workdays_of(Calendar { ..oslo, holidays: [] })
  expect days.plus(march(1), 5_000_000) == march(1) + 7_000_000
  expect days.plus(march(1), -5_000_000) == march(1) - 7_000_000
}

// This asks std for the weekday.
fn is_worked(source: Calendar, day: Day) -> Bool {
  weekday = Weekday.all[time.Date.from_day_number(day).weekday() % 7]
  not source.closed_on.has(weekday) and not source.holidays.has(day)
}

type Near = Int where -20 <= it <= 20

test "counting agrees with a walk" (
  is_open: [Bool; 7],
  holidays: List<Near>,
  from: Near,
  count: Near,
) {
  source = Calendar {
    name: "any",
    closed_on: Weekday.all.filter(weekday => not is_open[Int(weekday)]),
    holidays: holidays.map(day => Day(day)),
  }

  days = Workdays.of(source) else {
    expect not is_open.has(true)
    return
  }

  var day: Int = from
  while not is_worked(source, day) { day += 1 }
  for _ in 0..count.abs() {
    day += count.sign()
    while not is_worked(source, day) { day += count.sign() }
  }

  expect days.plus(from, count) == day
}
