import ./helpers { utc }

test "the date in the Philippines changes at 16:00 UTC, all year round" {
  expect in_philippines(utc("2026-12-31T15:59")) == "31 December 2026 at 23:59"
  expect in_philippines(utc("2026-12-31T16:00")) == "1 January 2027 at 00:00"
  expect in_philippines(utc("2026-06-30T16:00")) == "1 July 2026 at 00:00"
}
