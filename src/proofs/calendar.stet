// How days compare, given their tallies, and why the search for a working day ends.

part of calendar

// A day whose weekday is open, if there's any.
spec fn Calendar.sample_day(self) -> Int {
  claim @is_closed_all_week() or not @closed_on.has(weekday_of(result))

  range_list(0, 7).first_where(day => not @closed_on.has(weekday_of(day))) else 0
}

// There are no holidays after the last `Day`, or before the first.
spec fn Calendar.search_limit(self, day: Int) -> Int {
  7 * max(0, 2_932_897 - day) + (@sample_day() - day).floor_mod(7)
}

spec fn Calendar.search_limit_back(self, day: Int) -> Int {
  7 * max(0, day + 719_529) + (day - @sample_day()).floor_mod(7)
}

pub proof fn tally_steps(given: Calendar, day: Int) {
  claim given.tally(day + 1) == given.tally(day) + if given.is_open(day) { 1 } else { 0 }
}

pub proof fn tally_rises(given: Calendar, day: Int, later: Int) {
  about given.tally(day), given.tally(later)

  decreases later - day

  claim if day < later {
    given.tally(day) + (if given.is_open(day) { 1 } else { 0 }) <= given.tally(later)
  }

  if day < later { tally_rises(given, day, later - 1) }
}
