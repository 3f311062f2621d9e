// Which day it is, for the dates that are saved.
import time { Date }
import server/backend { ServerZone }

// The rules can't see the zone, so they allow a day either side of the date in UTC. Every real zone
// is within that, but TZ can also hold a made-up one.
pub fn today(zone: ServerZone, now: Moment) -> Date {
  claim result == zone.to_local(now).date
  claim -1 <= time.days_between(time.date(now), result) <= 1

  date = zone.to_local(now).date
  if time.days_between(time.date(now), date).abs() > 1 { panic("TZ is over a day from UTC") }
  date
}
