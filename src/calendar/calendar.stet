// A card network's calendar, which says how many settlement days lie between two dates.
pub module

import time { Date, DayNumber }

pub const end_of_time: Date = Date { year: 9999, month: 12, day: 31 }

pub type Calendar { pub readonly holidays: List<DayNumber> = [] }
  // A holiday that was listed twice would be taken off the count twice.
  claim every day in @holidays { @holidays.count(other => other == day) == 1 }

// Day 0 is 1 January 1970, which was a Thursday.
pub spec fn is_weekday(day: Int) -> Bool { (day + 3).floor_mod(7) < 5 }

pub proof fn weekdays_are_monday_to_friday(date: Date) {
  claim is_weekday(date.day_number()) == (date.weekday() <= 5)
}

pub spec fn settles(holidays: [DayNumber], day: Int) -> Bool {
  is_weekday(day) and not holidays.any(holiday => holiday == day)
}

// The settlement days after `from`, up to and including `to`, counted one at a time.
pub spec fn days_counted(holidays: [DayNumber], from: Int, to: Int) -> Int {
  claim 0 <= result <= max(to - from, 0)
  decreases max(to - from, 0)

  if to <= from { return 0 }
  days_counted(holidays, from, to - 1) + Int(settles(holidays, to))
}

pub fn Calendar.new() -> Calendar { Calendar {} }

pub fn Calendar.add_holiday(edit self, date: Date) {
  claim every day: DayNumber {
    @holidays.has(day) == ((old @holidays).has(day) or day == date.day_number())
  }

  // Adding a holiday never increases the number of settlement days between two dates.
  claim every from: DayNumber, to: DayNumber {
    days_counted(@holidays, from, to) <= days_counted(old @holidays, from, to)
  }

  @holidays.push_unique(date.day_number())
}

pub fn Calendar.add_holidays(edit self, dates: [Date]) {
  claim every day: DayNumber {
    @holidays.has(day)
      == ((old @holidays).has(day) or any date in dates { date.day_number() == day })
  }

  for date in dates { @add_holiday(date) }
}

// Counts the settlement days after `from`, up to and including `to`. It takes no longer for dates
// that are centuries apart.
pub fn Calendar.settlement_days(self, from: Date, to: Date) -> Int {
  claim result == days_counted(@holidays, from.day_number(), to.day_number())

  first = from.day_number()
  last = to.day_number()
  if last <= first { return 0 }

  proof count_by_weeks(@holidays, first, last)
  closed = @holidays.count(day => first < day <= last and (day + 3).floor_mod(7) < 5)
  weekdays_through(last) - weekdays_through(first) - closed
}

// The latest date that's no more than `window` settlement days after `from`, or the end of time. It
// may not be a settlement day itself.
pub fn Calendar.last_day(self, from: Date, window: Size) -> Date {
  claim every day: DayNumber {
    (day <= result.day_number()) == (days_counted(@holidays, from.day_number(), day) <= window)
  }

  // A binary search, so that a huge window takes no longer.
  var low = from.day_number(), high = end_of_time.day_number()
  while low < high {
    invariant low <= high and days_counted(@holidays, from.day_number(), low) <= window
    invariant high == end_of_time.day_number()
      or days_counted(@holidays, from.day_number(), high + 1) > window

    middle = (low + high).floor_div(2) + 1
    if @settlement_days(from, Date.from_day_number(middle)) <= window {
      low = middle
    } else {
      high = middle - 1
    }
  }

  Date.from_day_number(low)
}

// The holidays that `settlement_days` leaves out, earliest first.
pub fn Calendar.skipped_holidays(self, from: Date, to: Date) -> List<DayNumber> {
  claim every day: DayNumber {
    result.has(day)
      == (from.day_number() < day <= to.day_number() and is_weekday(day) and @holidays.has(day))
  }

  // With the settlement days, they make up all the weekdays.
  claim result.size + days_counted(@holidays, from.day_number(), to.day_number())
    == days_counted([], from.day_number(), to.day_number())

  first = from.day_number()
  last = to.day_number()
  if last <= first { return [] }

  proof count_by_weeks(@holidays, first, last)
  @holidays.filter(day => first < day <= last and (day + 3).floor_mod(7) < 5).sorted()
}

// A running count of weekdays, of which only differences mean anything.
fn weekdays_through(day: DayNumber) -> Int {
  since_monday = day + 3
  5 * since_monday.floor_div(7) + min(since_monday.floor_mod(7), 4)
}

// More holidays never mean more settlement days, in whatever order they're listed.
pub proof fn more_holidays_count_less(fewer: [DayNumber], more: [DayNumber], from: Int, to: Int) {
  about days_counted(fewer, from, to), days_counted(more, from, to)
  claim if every day in fewer { more.has(day) } {
    days_counted(more, from, to) <= days_counted(fewer, from, to)
  }
}

proof fn later_days_count_more(holidays: [DayNumber], from: Int, earlier: Int, later: Int) {
  about days_counted(holidays, from, earlier), days_counted(holidays, from, later)
  claim if earlier <= later {
    days_counted(holidays, from, earlier) <= days_counted(holidays, from, later)
  }
}

proof fn count_by_weeks(holidays: [DayNumber], from: DayNumber, to: DayNumber) {
  require from <= to
  require every day in holidays { holidays.count(other => other == day) == 1 }

  claim days_counted(holidays, from, to)
    == weekdays_through(to)
      - weekdays_through(from)
      - holidays.count(day => from < day <= to and is_weekday(day))
  decreases to - from

  if from < to {
    count_by_weeks(holidays, from, to - 1)
    one_more_day(holidays, from, to)
  }
}

proof fn one_more_day(holidays: [DayNumber], from: Int, to: Int) {
  require from < to

  claim holidays.count(day => from < day <= to and is_weekday(day))
    == holidays.count(day => from < day <= to - 1 and is_weekday(day))
      + if is_weekday(to) { holidays.count(day => day == to) } else { 0 }
}
