// What's kept between visits.
import json { Json }
import ./night { Day }

pub type Stars = Int where 0 <= it <= 3

// The most stars that have been won on each day.
pub data Progress { best: Map<Text, Stars> = Map() }
pub Progress is Json

// Players' saves have these keys, so they stay the same whatever the page calls a day.
table save_key(day: Day) -> Str {
  :monday    => "Monday"
  :tuesday   => "Tuesday"
  :wednesday => "Wednesday"
  :thursday  => "Thursday"
  :friday    => "Friday"
  :saturday  => "Saturday"
  :sunday    => "Sunday"
}

pub fn Progress.stars_on(self, day: Day) -> Int {
  spec key = save_key(day)
  claim if @best.has(key) { @best.get(key) == Stars.of(result) } else { result == 0 }

  @best.get(save_key(day)) else 0
}

pub fn Progress.record(edit self, day: Day, stars: Stars) {
  claim @stars_on(day) == max(old @stars_on(day), stars)
  claim every other: Day { other == day or @stars_on(other) == old @stars_on(other) }
  claim every key, earlier in old @best { @best.get(key) is some(now) and now >= earlier }
  claim every key, now in @best { key == save_key(day) or old @best.get(key) == now }

  if stars > @stars_on(day) { @best[save_key(day)] = stars }
}

// How a special was served: its stars, and the tea that was left in the pot.
pub data Score { stars: Int, pot: Int } where 1 <= stars <= 3 and 0 <= pot <= 150
pub Score is Json

// The best score of each special that has been served, by its number.
pub data Bests { scores: Map<Int, Score> = Map() }
pub Bests is Json

spec fn beats(one: Score, other: Score) -> Bool {
  one.stars > other.stars or (one.stars == other.stars and one.pot > other.pot)
}

pub fn Bests.record(edit self, number: Int, score: Score) {
  claim match old @scores.get(number) {
    some(best) if not beats(score, best) => identical(self, old self)
    else => @scores.get(number) == score
  }

  claim every other: Int {
    other == number or @scores.get(other) == old @scores.get(other)
  }

  // No star is ever taken away.
  claim every other, earlier in old @scores {
    @scores.get(other) is some(now) and now.stars >= earlier.stars
  }

  if @scores.get(number) is some(best) and (best.stars, best.pot) >= (score.stars, score.pot) {
    return
  }

  @scores[number] = score
}
