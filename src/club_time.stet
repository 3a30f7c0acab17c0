// The club's clock. A dawn session in Australia falls on the day before in UTC, so every date in
// the app comes from here.
import time
import tzdata
import ../share/regions { Region }

pub data ClubTime { date: time.Date, time: time.TimeOfDay }

pub fn at(region: Region, now: Moment) -> ClubTime {
  zone = tzdata.load(region.zone_name) else panic("every region names a real zone")
  local = zone.to_local(now)
  ClubTime { date: local.date, time: local.time }
}
