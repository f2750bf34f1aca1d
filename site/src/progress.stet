// What's kept between visits.
import json { Json }

pub type Stars = Int where 0 <= it <= 3

// The most stars that have been won on each day.
pub data Progress { best: Map<Text, Stars> = Map() }
pub Progress is Json

pub fn Progress.stars_on(self, day: Str) -> Int {
  claim if @best.has(day) { @best.get(day) == Stars.of(result) } else { result == 0 }

  @best.get(day) else 0
}

pub fn Progress.record(edit self, day: Str, stars: Stars) {
  claim @stars_on(day) == max(old @stars_on(day), stars)
  claim every other, earlier in old @best { @stars_on(other) >= earlier }
  claim every other, now in @best { other == day or old @best.get(other) == now }

  if stars > @stars_on(day) { @best[day] = stars }
}
