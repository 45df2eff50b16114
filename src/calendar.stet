// The club's days, which begin at midnight in its own time zone.
import settings { Given }
import time { Date }
import tzdata
import zone { Zone }

pub fn zone_from_settings() -> Zone {
  settings.parsed("CLUB_TIME_ZONE", tzdata.load, "a time zone's name, such as Europe/London")
    else Zone.new_utc()
}

// From `start` up to `end`, which isn't part of it.
pub data Day { start: Moment, end: Moment }

pub fn Day.has(self, moment: Moment) -> Bool { @start <= moment < @end }

// Returns none for the calendar's last date, which has no end.
pub fn day_of(date: Date) -> Day? {
  club = Given<Zone>.get()
  Day { start: club.start_of_day(date), end: club.start_of_day(try date.plus_days(1)) }
}

pub fn today() -> Day {
  day_of(Given<Zone>.get().to_local(Clock.now()).date) else panic("it isn't the year 9999 yet")
}
