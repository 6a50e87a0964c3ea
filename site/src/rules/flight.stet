// How high the castle floats, whether it floats level, and where it can moor.
import ./lever { Load }
import ./mobile { Mobile }

// The balloon lifts this many stone at the ground, and less as the air thins.
const lift = 70
pub const meters_per_stone = 100

pub fn altitude(load: Load) -> Int {
  claim result >= 0

  max(lift - load, 0) * meters_per_stone
}

pub proof fn a_lighter_castle_floats_higher(lighter: Load, heavier: Load) {
  require lighter < heavier
  claim altitude(lighter) > altitude(heavier) or altitude(lighter) == 0 and lighter >= 70
}

pub table Place | title: Str      | altitude: Int | greeting: Str {
  village       | "the village"   | 0             | "Every window lights up."
  windmill      | "the windmill"  | 600           | "The miller sets the sails turning."
  monastery     | "the monastery" | 1200          | "The monks light their lamps."
  eyrie         | "the eyrie"     | 1800          | "The eggs are hatching."
  summit        | "the summit"    | 2400          | "Your flag is the first up here."
  moon          | "the moon"      | 3000          | "It opens one eye."
}

// The load at which the castle floats beside this place.
pub fn Place.load(self) -> Load {
  claim altitude(result) == @altitude

  lift - @altitude / meters_per_stone
}

// How many arms there are, how many of those tilt, and how many of those can't be leveled.
pub data Trim { arms: Int, tilted: Int, stuck: Int }

pub fn Trim.is_level(self) -> Bool { @tilted == 0 }

pub fn trim(mobile: Mobile) -> Trim {
  levers = mobile.pieces().filter_map(piece => mobile.root.find(piece.id).lever())
  Trim {
    arms: levers.size,
    tilted: levers.count(lever => not lever.is_level()),
    stuck: levers.count(lever => lever.is_stuck()),
  }
}

// The castle moors at a place by floating level at exactly its height.
pub fn mooring(mobile: Mobile) -> Place? {
  if not trim(mobile).is_level() { return none }
  height = altitude(mobile.root.load())
  Place.all.first_where(place => place.altitude == height)
}
