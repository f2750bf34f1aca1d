test "the specials count the days from 1 January 2027, until their numbers run out" {
  days = [
    "0001-01-01", "2026-12-30", "2026-12-31", "2027-01-01", "2027-01-02", "2027-01-09",
    "2028-03-01", "2300-10-14", "2300-10-15", "9999-12-31",
  ]

  expect days.map(day => Int(of_day(time.Date.parse(day) else panic("it's a date"))))
    == [1, 1, 1, 1, 2, 9, 426, 99998, 99999, 99999]
}

test "another special can be any of the others" {
  current = SpecialNumber(each(1, 9, 99999))
  picked = Set.of(List.filled_by(99998, pick => another(current, pick)))
  expect picked.size == 99998 and not picked.has(current)
}

test "only a number from 1 to 99999, plainly written, names a special" {
  expect read("1") == 1 and read("99999") == 99999
  for text in ["0", "100000", "-3", "9.5", "tea", "", "09", "+9", " 9", "9e0", "9".repeat(30)] {
    expect read(text) is none
  }
}
