// How high the castle floats, whether it floats level, and where it can moor.
import ./lever { Load }
import ./mobile { Mobile }
import ./specs { branch_at, is_trim_of, listed, tilts, total_weight }

// The balloon lifts this many stone at the ground, and less as the air thins.
const lift = 70
pub const meters_per_stone = 100

pub fn altitude(load: Load) -> Int {
  claim result >= 0
  claim result == if load >= 70 { 0 } else { 100 * (70 - load) }

  max(lift - load, 0) * meters_per_stone
}

pub table Place | title: Str      | altitude: Int | greeting: Str {
  village       | "the village"   | 0             | "Every window lights up."
  windmill      | "the windmill"  | 600           | "The miller sets the sails turning."
  monastery     | "the monastery" | 1200          | "The monks light their lamps."
  eyrie         | "the eyrie"     | 1800          | "The eggs are hatching."
  summit        | "the summit"    | 2400          | "Your flag is the first up here."
  moon          | "the moon"      | 3000          | "It opens one eye."
}

// The load at which the castle floats beside this place.
pub fn Place.load(self) -> Load {
  claim altitude(result) == @altitude

  lift - @altitude / meters_per_stone
}

// How many arms tilt, and how many of those are marked.
pub data Trim { tilted: Int, marked: Int }

pub fn Trim.is_level(self) -> Bool { @tilted == 0 }

pub fn trim(mobile: Mobile) -> Trim {
  claim is_trim_of(result, mobile.root, listed(mobile.root, :balloon))

  pieces = mobile.pieces()
  var counts = Trim { tilted: 0, marked: 0 }
  for at, piece in pieces {
    invariant is_trim_of(counts, mobile.root, pieces[..at])

    lever = mobile.root.find(piece.id).lever() else continue
    if not lever.is_level() { counts.tilted += 1 }
    if lever.is_marked() { counts.marked += 1 }
  }

  counts
}

// The castle moors at a place by floating level at exactly its height.
pub fn mooring(mobile: Mobile) -> Place? {
  spec is_level = every piece in listed(mobile.root, :balloon) {
    not tilts(branch_at(mobile.root, piece.id))
  }

  claim every place: Place {
    (result == place)
      == (is_level and place.altitude == max(70 - total_weight(mobile.root), 0) * 100)
  }

  if not trim(mobile).is_level() { return none }
  height = altitude(mobile.root.load())
  Place.all.first_where(place => place.altitude == height)
}
