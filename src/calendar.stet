// The club's days, which begin at midnight in its own time zone, and the slots that outings take.
import settings { Given }
import time { Date }
import tzdata
import zone { Zone }

pub fn zone_from_settings() -> Zone {
  settings.parsed("CLUB_TIME_ZONE", tzdata.load, "a time zone's name, such as Europe/London")
    else Zone.new_utc()
}

// From `start` up to `end`, which isn't part of it.
pub data Day { start: Moment, end: Moment }

pub fn Day.has(self, moment: Moment) -> Bool { @start <= moment < @end }

// Returns none for the calendar's last date, which has no end.
pub fn day_of(date: Date) -> Day? {
  club = Given<Zone>.get()
  Day { start: club.start_of_day(date), end: club.start_of_day(try date.plus_days(1)) }
}

// One reading of the clock, and the club's day that it falls in.
pub data Now { moment: Moment, today: Day }

// An outing's day is the one that it starts on.
pub fn Now.is_day_over(self, starts_at: Moment) -> Bool { starts_at < @today.start }

pub fn Now.is_slot_over(self, ends_at: Moment) -> Bool { ends_at <= @moment }

// An outing is *late* once its day or its slot is over. `board.late` says the same in SQL.
pub fn Now.is_late(self, starts_at: Moment, ends_at: Moment) -> Bool {
  @is_day_over(starts_at) or @is_slot_over(ends_at)
}

// Every time that's recorded comes from here. SQL's `now()` won't do, since that's when the
// transaction began, before it waited for its turn.
pub fn now() -> Now {
  claim Clock.now() returned result.moment

  moment = Clock.now()
  today = day_of(Given<Zone>.get().to_local(moment).date) else panic("it isn't the year 9999 yet")
  Now { moment, today }
}

pub const max_minutes = 720
pub type Minutes = Int where 15 <= it <= max_minutes
pub type ExtraMinutes = Int where 1 <= it <= max_minutes

// An outing's slot runs from its start up to this, which isn't part of it.
pub fn slot_end(starts_at: Moment, minutes: Minutes) -> Moment { starts_at + 1m * minutes }
