// Reads back what the player judges a leg by, on every night.
import test_tabs { TestColor }
import ./corners { Corner }
import ./figure { floating, shadow_radius }
import ./helpers/on_canvas { Play, brightness, is_close }
import ./helpers/on_page { set_legs }
import ./night { Day }
import ./space { point, under }
import ./week

with test_tabs

fn Play.on_ground(self, corner: Corner, across: F64, up: F64) -> TestColor {
  ground = F64(@climb.chair.ground.at(corner))
  @color(under(@climb.place, corner, ground) + point(across, 0.0, up))
}

// Whether there's a ring under this foot, as large as the shadow of a foot that's at the aim.
fn Play.has_ring(self, corner: Corner) -> Bool {
  radius = shadow_radius(F64(@climb.chair.hover - @climb.chair.aim))
  [-radius, radius].all(across => brightness(@on_ground(corner, across, 0.0)) > 660)
}

fn Play.has_motes(self, corner: Corner) -> Bool {
  [0.45, 1.45].all(up => is_close(@on_ground(corner, 0.0, up), 255, 243, 207))
}

test "the first leg always has a ring, and the rest have just the night's help" {
  set_time_limit(120s)
  day = Day.all[each(0..7)]
  night = week.night_of(day)
  var play = Play(day)
  play.tab.resize(900, 1100)
  play.look()
  (first, chair) = (play.climb.chair.first, play.climb.chair)
  expect Corner.all.filter(corner => play.has_ring(corner)) == [first]

  set_legs(play.tab, [chair.aim - chair.ground.at(first)], step_ms: night.step_ms)
  play.look()
  expect Corner.all.count(corner => play.has_ring(corner)) == Int(night.help == :rings)
  expect play.has_ring(first.next()) == (night.help == :rings)
  for corner in Corner.all { expect play.has_motes(corner) == (night.help == :motes) }
}

// Whether there's a gold arrow to the left of this back foot, or to the right of this front one.
fn Play.has_arrow(self, corner: Corner) -> Bool {
  foot = floating(@climb.place, @climb.chair).foot(corner)
  [(1.6, -0.35), (2.1, 0.1), (2.1, -0.8), (3.1, -0.35)].all(((out, up)) => {
    color = @color(foot + point(-F64(corner.y) * out, 0.0, up))
    color.r > 230 and color.g > 180 and color.b < 100
  })
}

test "an arrow points at the next foot and at no other, on a phone too" {
  set_time_limit(120s)
  (width, height) = each((320, 568), (1280, 720))
  var play = Play(:friday)
  play.tab.resize(width, height)
  turns: List<Corner> = [:front_right, :back_right, :back_left, :front_left]
  for next in turns {
    play.look()
    expect Corner.all.filter(corner => play.has_arrow(corner)) == [next]
    play.drop([7])
  }
}

test "the sugar hangs at the aim, even when the ground has pushed that above the mark" {
  set_time_limit(120s)

  // Monday's second mark is 19. The second of these first chairs has its back right corner at 14.
  (misses, aim) = each(([0, 0, 0, 0], 19.0), ([2, 1, 1, 0], 20.0))
  var play = Play(:monday)
  play.land(misses)
  play.look()

  // The lump is 1.3 steps high, and has a dark outline.
  expect brightness(play.color(point(24.2, 1.6, aim + 0.6))) > 640
  expect brightness(play.color(point(24.2, 1.6, aim - 0.08))) < 350
}

// Whether a lump hangs at this height beside Monday's last chair.
fn Play.shows_lump(self, aim: F64) -> Bool { brightness(@color(point(32.2, 1.6, aim + 0.6))) > 640 }

test "a spare keeps its ring, and has a lump just if its place's sugar was missed" {
  set_time_limit(120s)

  // The first of these last chairs rocks and catches the sugar. The others tip, and land too low.
  (lengths, has_lump) = each(([8, 11, 8, 11], false), ([8, 9, 6, 10], true), ([7, 10, 7, 7], true))
  var play = Play.fitted_to(:monday, 2)
  play.drop(lengths)
  play.finish()
  play.tab.resize(900, 1100)
  play.look()
  aim = F64(play.climb.chair.aim)
  expect play.has_ring(play.climb.chair.first) and play.shows_lump(aim) == has_lump

  // Nor does one turn up as the spare drops.
  play.drop_missing([0, 0, 0, 0])
  _ = play.watch(400)
  expect play.shows_lump(aim) == has_lump
}
