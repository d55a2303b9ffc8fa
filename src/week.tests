import time

fn week_at(text: Str) -> Week { week_of(time.parse(text) else panic("not a time")) }

test "a week runs from Monday through Sunday" {
  week = week_at("2027-03-01T00:00:00Z")
  expect week_at("2027-02-28T23:59:59.999Z") == week - 1
  expect week_at("2027-03-07T23:59:59.999Z") == week
  expect week_at("2027-03-08T00:00:00Z") == week + 1
}
