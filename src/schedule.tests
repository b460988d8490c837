import ./samples { departure }

const ten_days = Schedule { on_sale_at: departure - 241h, departs_at: departure }

test "a day ends exactly that many days before departure" {
  expect ten_days.day_of(departure - 48h) == 2
  expect ten_days.day_of(departure - 48h + 1us) == 1
  expect ten_days.day_of(departure) == 0 and ten_days.day_of(departure + 100h) == 0
  expect ten_days.has_completed(2, departure - 48h)
  expect not ten_days.has_completed(2, departure - 48h - 1us)
  expect ten_days.has_completed(10, departure) and not ten_days.has_completed(11, departure)
}

test "only the days that have begun are listed" {
  expect ten_days.days_begun(departure - 300h) == []
  expect ten_days.days_begun(departure - 200h) == [10, 9, 8]
  expect ten_days.days_begun(departure + 300h).size == 11
}
