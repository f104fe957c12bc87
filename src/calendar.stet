// Which day it is at the agency.
import settings { Given }
import time { Date }
import tzdata
import zone { Zone }

pub fn zone_from_settings() -> Zone {
  settings.parsed("TIME_ZONE", name => tzdata.load(name), "a zone such as Australia/Perth")
    else tzdata.load("Australia/Sydney")
    else panic("the tz database has Sydney")
}

pub fn day_of(now: Moment) -> Date { Given<Zone>.get().to_local(now).date }
