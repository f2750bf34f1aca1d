// The chairs that several tests make, with their legs in the order of their turns.

// These lengths make Monday's three chairs, each level and on its mark.
pub const monday_fits: List<[Int; 4]> = [[8, 8, 10, 10], [8, 13, 9, 8], [8, 11, 8, 8]]

// These win too, but the first chair is a step over its sugar.
pub const monday_misses_sugar: List<[Int; 4]> = [[9, 9, 11, 11], [7, 13, 9, 7], monday_fits[2]]

// These two fall, which empties special 9's pot.
pub const special_9_falls: List<[Int; 4]> = [[9, 19, 22, 14], [8, 19, 22, 14]]

// These are misses, and not lengths. One makes a chair tip and the other leaves it
// standing a step crooked.
pub const fall = [0, 8, 8, 0]
pub const slant = [0, 1, 1, 0]
