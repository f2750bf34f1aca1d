// The stairs, and the crates, books and tins that are piled on them.
import browser
import ../camera { Frame }
import ../night { Column, Night, Pile }
import ../space { Point, cell, point, scatter, wall_y }
import ./pen { Pen, Tint, block, box, disc, level, line, oval, plain_block, upright, upward }

const paneling = Tint(214.0, 26.0, 31.0)
const tread = Tint(28.0, 36.0, 42.0)

// Things further up the stairs are further from the player, so they're drawn first.
pub fn draw(pen: Pen, frame: Frame, night: Night) {
  columns = night.columns()
  landing = columns[columns.size - 1].stair
  route_end = F64(columns.size) * cell
  bays_in_sight = ((frame.left + frame.width - route_end) / cell).ceil() + 1.0
  if bays_in_sight > 0.0 { draw_stair(pen, route_end, bays_in_sight * cell, landing) }
  for index, column in reverse columns {
    left = F64(index) * cell
    draw_stair(pen, left, cell, column.stair)
    draw_pile(pen, column.back, point(left, cell, F64(column.stair)), 2 * index)
    draw_pile(pen, column.front, point(left, 0.0, F64(column.stair)), 2 * index + 1)
  }
}

fn draw_stair(pen: Pen, left: F64, width: F64, steps: Int) {
  if steps == 0 { return }
  height = F64(steps) - 0.7
  plain_block(pen, paneling, point(left, 0.0, 0.0), point(width + 0.05, wall_y, height))
  for bay in 0..(width / cell).to_int_clamped() {
    x = left + F64(bay) * cell
    upright(pen, point(x, 0.0, 0.0), () => draw_cubbies(pen, height, x.to_int_clamped()))
  }

  plain_block(pen, tread, point(left - 0.3, 0.0, height), point(width + 0.3, wall_y, 0.7))
  level(pen, point(left, 0.0, F64(steps)), () => {
    line(pen, tread.lit(12.0), 0.25, 0.0, cell, width, cell)
  })
}

// The space under the stairs is a cupboard, with as many shelves of jars as will fit.
fn draw_cubbies(pen: Pen, height: F64, seed: Int) {
  for row in 0..((height - 0.6) / 6.0).floor().to_int_clamped() {
    y = 6.0 * F64(row) + 0.9
    box(pen, paneling.lit(-15.0), 0.6, y, cell - 1.2, 5.0, radius: 0.4)
    for jar in 0..3 {
      luck = scatter(seed + 31 * row + 7 * jar)
      if luck < 0.25 { continue }
      (x, tall) = (1.2 + 2.0 * F64(jar), 1.6 + 2.0 * (luck * 9.0).floor_mod(1.0))
      box(pen, Tint(pick_hue(luck), 22.0, 33.0).lit(0.0), x, y, 1.6, tall, radius: 0.35)
      box(pen, paneling.lit(12.0), x + 0.2, y + tall, 1.2, 0.35)
    }
  }
}

// A pile is split into as few things as will do, none of which is too tall to be believed.
fn draw_pile(pen: Pen, pile: Pile, base: Point, seed: Int) {
  tallest = match pile.stuff {
    :crates => 6
    :tins => 5
    :books => 2
  }

  count = pile.height.ceil_div(tallest)
  for index in 0..count {
    (from, to) = (pile.height * index / count, pile.height * (index + 1) / count)
    corner = base + upward * F64(from)
    luck = scatter(seed * 17 + index * 5 + pile.height)
    match pile.stuff {
      :crates => draw_crate(pen, corner, to - from, luck)
      :books => draw_book(pen, corner, F64(to - from), luck)
      :tins => draw_tin(pen, corner, F64(to - from), luck)
    }
  }
}

// A crate has a slat for each step of its height, for a player who likes to count.
fn draw_crate(pen: Pen, corner: Point, slats: Int, luck: F64) {
  wood = Tint(26.0 + 10.0 * luck, 46.0, 44.0 + 7.0 * luck)
  height = F64(slats)
  size = point(cell - 0.4, cell - 0.4, height)
  block(pen, wood, corner + point(0.2, 0.2, 0.0), size, (width, shade) => {
    for slat in 0..slats {
      box(pen, wood.lit(shade - 17.0), 0.0, F64(slat), width, 0.13)
    }

    line(pen, wood.lit(shade + 3.0), 0.7, 0.6, 0.6, width - 0.6, height - 0.5)
    for x in [0.0, width - 0.9] {
      box(pen, wood.lit(shade + 6.0), x, 0.1, 0.9, height - 0.1)
      for y in [0.6, height - 0.5] { disc(pen, wood.lit(shade - 22.0), x + 0.45, y, 0.1) }
    }
  })
}

const hues = [4.0, 36.0, 96.0, 168.0, 204.0, 330.0]

fn pick_hue(luck: F64) -> F64 { hues[(luck * 6.0).to_int_clamped(0, 5)] }

fn draw_book(pen: Pen, corner: Point, height: F64, luck: F64) {
  cover = Tint(pick_hue(luck), 36.0, 47.0)
  nudged = corner + point(0.1 + 0.6 * (luck * 7.0).floor_mod(1.0), 0.3, 0.0)
  block(pen, cover, nudged, point(cell - 0.8, cell - 0.6, height), (width, shade) => {
    if shade < 0.0 {
      box(pen, "#cdbf9f", 0.5, 0.2, width - 0.7, height - 0.4)
    } else {
      box(pen, cover.lit(-14.0), 0.0, 0.0, width, 0.12)
      for x in [0.7, 1.1, width - 1.3, width - 0.9] {
        box(pen, "#e8c877", x, 0.12, 0.16, height - 0.12)
      }

      box(pen, cover.lit(-13.0), 2.3, height * 0.3, width - 4.6, height * 0.45, radius: 0.15)
    }
  })
}

fn draw_tin(pen: Pen, corner: Point, height: F64, luck: F64) {
  paint = Tint(pick_hue(luck), 42.0, 40.0)
  upright(pen, corner + point(cell, cell, 0.0) * 0.5, () => {
    oval(pen, paint.lit(-14.0), 0.0, 0.0, 3.8, 1.25)
    draw_drum(pen, paint.lit(0.0), 0.2, height)
    draw_drum(pen, "#e9dcbc", height * 0.3, height * 0.62)
    draw_drum(pen, paint.lit(0.0), height * 0.62, height)
    disc(pen, paint.lit(-4.0), 0.3, height * 0.46 - 1.25, height * 0.12)
    box(pen, "rgb(0 0 0 / 0.16)", -3.8, 0.0, 1.2, height)
    oval(pen, "#8f9099", 0.0, height - 0.25, 3.85, 1.27)
    oval(pen, "#cfcdc8", 0.0, height, 3.85, 1.27)
  })
}

// The side of a tin, between two heights.
fn draw_drum(pen: Pen, color: Str, from: F64, to: F64) {
  oval(pen, color, 0.0, from, 3.8, 1.25)
  box(pen, color, -3.8, from, 7.6, to - from)
}
