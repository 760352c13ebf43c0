import time
import tzdata

// The club goes by Finland's calendar, wherever its server is.
pub fn day_of(moment: Moment) -> time.Date {
  tzdata.load("Europe/Helsinki")?.to_local(moment).date else panic("that zone is built in")
}

test "the day changes at midnight in Finland" {
  expect "{day_of(time.parse("2027-01-08T21:59:00Z") else never)}" == "2027-01-08"
  expect "{day_of(time.parse("2027-01-08T22:00:00Z") else never)}" == "2027-01-09"
}
