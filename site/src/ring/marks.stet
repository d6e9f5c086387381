// Where everyone stands, on a stage that's 800 wide and 900 high.
import ./pose { Pose }

pub const floor = 760.0
pub const ladder_x = 722.0
pub const vault_x = 765.0
pub const wings = 840.0

const star_scale = 0.66
const front_of_ring = 826.0
const tower_x = 640.0
const climbing_x = tower_x - 40.0
const penny_legs = 38.0
const shilling_legs = 56.0

// Each is a column and a row. The sides are built in turn, so it looks like a pyramid at every
// size.
const pyramid_places = [
  (2.0, 0), (3.0, 0), (2.5, 1),
  (1.0, 0), (1.5, 1), (2.0, 2),
  (4.0, 0), (3.5, 1), (3.0, 2), (2.5, 3),
  (0.0, 0), (0.5, 1), (1.0, 2), (1.5, 3), (2.0, 4),
  (5.0, 0), (4.5, 1), (4.0, 2), (3.5, 3), (3.0, 4),
]

// These are the hubs of the two tumbles' wheels.
pub const pence_hub = Pose { x: 590.0, y: 370.0 }
pub const shillings_hub = Pose { x: 485.0, y: 500.0 }

pub const elephant = Pose { x: 505.0, y: 560.0 }

pub fn in_pyramid(place: Int) -> Pose {
  (column, row) = pyramid_places[place]
  Pose { x: 180.0 + 73.0 * column, y: floor - shilling_legs - 79.0 * F64(row) }
}

pub fn in_tower(place: Int) -> Pose {
  Pose { x: tower_x, y: floor - penny_legs - 51.0 * F64(place) }
}

pub fn beside_tower(place: Int) -> Pose { Pose { ..in_tower(place), x: climbing_x } }

// The top of a tall tower jumps, to let a strongman through on his way to the pyramid.
pub const pennies_below_gap = 7
pub const gap_height = 116.0
pub const gap_in_tower = Pose { x: tower_x, y: in_tower(pennies_below_gap).y - 32.0 }

pub fn in_penny_queue(place: Int) -> Pose {
  Pose { x: climbing_x - 41.0 * F64(place), y: front_of_ring - penny_legs }
}

// There's room for only so many strongmen beside the tower.
pub const shilling_queue_length = 2

pub fn in_shilling_queue(place: Int) -> Pose {
  Pose { x: tower_x + 50.0 + 62.0 * F64(place), y: front_of_ring - shilling_legs }
}

// The final penny is the star. She is smaller than the rest, so her marks are given by her feet.
pub fn star_at(x: F64, feet: F64) -> Pose {
  Pose { x, y: feet - penny_legs * star_scale, scale: star_scale }
}

pub const star_waiting = star_at(480.0, front_of_ring)

// Her legs can't reach both shoulders, so she stands on the eleventh penny's head.
pub const star_on_top = star_at(tower_x, in_tower(10).y - 34.0)
