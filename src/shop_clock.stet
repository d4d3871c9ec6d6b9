// The shop's days, each of which runs from six in the morning until the next, in SHOP_ZONE.
import time { Date, TimeOfDay }
import zone { LocalTime, Zone }

const opening_time = TimeOfDay { hour: 6, minute: 0, second: 0, ms: 0 }

// `today` is the day whose morning was the latest, by the shop's clock.
pub data ShopTime { now: Moment, today: Date }

pub fn ShopTime.new(shop_zone: Zone, now: Moment) -> ShopTime {
  ShopTime { now, today: shop_day(shop_zone, now) }
}

pub fn morning(shop_zone: Zone, day: Date) -> Moment {
  match shop_zone.to_moment(LocalTime { date: day, time: opening_time }) {
    :unique(moment) | :ambiguous(moment, _) | :skipped(_, moment) => moment
  }
}

// The day whose morning was the latest.
pub fn shop_day(shop_zone: Zone, now: Moment) -> Date {
  date = shop_zone.to_local(now).date
  if now >= morning(shop_zone, date) { return date }
  date.plus_days(-1) else panic("the clock is past the year 0")
}

pub fn day_after(day: Date) -> Date {
  day.plus_days(1) else panic("the clock is before the year 9999")
}
