// Which special a day, a random pick or an address stands for.
import time
import ./night { SpecialNumber, last_special }

const first_day = time.Date { year: 2027, month: 1, day: 1 }

pub fn of_day(day: time.Date) -> SpecialNumber {
  (day.day_number() - first_day.day_number() + 1).clamp(1, last_special)
}

// Any special but the `current` one. Each `pick` gives a different one.
pub fn another(current: SpecialNumber, pick: Int) -> SpecialNumber {
  require 0 <= pick < last_special - 1
  claim result != current

  (current + pick) % last_special + 1
}

// A number is only read in its plain spelling, so each special has one address.
pub fn read(text: Str) -> SpecialNumber? {
  claim if result is some(number) { text == "{number}" }

  number = try SpecialNumber.of(try text.to_int())
  if text == "{number}" { number } else { none }
}

pub proof fn every_number_reads_back(number: SpecialNumber) { claim read("{number}") == number }
