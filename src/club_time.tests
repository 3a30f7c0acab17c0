test "each region has its own time, with daylight saving where it's kept" {
  summer = time.parse("2027-01-08T15:00:00Z") else never
  expect Region.all.map(region => shown(region, summer)) == [
    "2027-01-09 2:00", "2027-01-09 1:00", "2027-01-09 1:30", "2027-01-09 0:30", "2027-01-08 23:00",
  ]

  winter = time.parse("2027-07-08T15:00:00Z") else never
  expect shown(:sydney, winter) == "2027-07-09 1:00"
    and shown(:adelaide, winter) == "2027-07-09 0:30"
}

fn shown(region: Region, now: Moment) -> Text {
  local = at(region, now)
  "{local.date} {local.time.hour}:{local.time.minute.zero_pad(2)}"
}
