// A season goes by the year in which it starts, and is written as in 2026–27.
pub fn winter_name(year: Int) -> Text { "{year}–{((year % 100 + 1) % 100).zero_pad(2)}" }

expect winter_name(2026) == "2026–27"
expect winter_name(2099) == "2099–00"
