import tzdata
import ./samples { berlin, moment }

test "a day runs from one morning to the next, by the shop's clock" {
  expect "{shop_day(berlin(), moment("2027-03-01T04:59:59Z"))}" == "2027-02-28"
  expect "{shop_day(berlin(), moment("2027-03-01T05:00:00Z"))}" == "2027-03-01"
  expect "{shop_day(berlin(), moment("2027-03-01T23:30:00Z"))}" == "2027-03-01"
}

test "the day on which the clocks go forward is an hour short" {
  saturday = shop_day(berlin(), moment("2027-03-27T12:00:00Z"))
  expect morning(berlin(), day_after(saturday)) - morning(berlin(), saturday) == 23h
}

test "every hour of a year is in its day" {
  shop_zone = tzdata.load(each("UTC", "America/Santiago", "Pacific/Kiritimati", "Asia/Kathmandu"))
    else panic("that's a zone")
  for hours in 0..366 * 24 {
    now = moment("2027-01-01T00:00:00Z") + 1h * hours
    day = shop_day(shop_zone, now)
    expect morning(shop_zone, day) <= now < morning(shop_zone, day_after(day))
  }
}
