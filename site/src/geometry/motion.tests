import vectors { vec2 }
import ../rules/branch { SandWeight }
import ../rules/castles { Castle }
import ../rules/helpers { Changes, chain_of_towers, changed, mobile_of }
import ../rules/mobile { Mobile }
import ./plan { parts_of, size_of }

// In the chandelier, the sandbag of 5 hangs under the hall, which is below these three arms.
const hall_sandbag = 6
const low_arm = 4
const middle_arm = 1
const top_arm = 0

// This one is on the far side.
const other_arm = 9

fn run(edit motion: Motion, seconds: F64, step: F64 = 0.02) {
  end = motion.time + seconds
  while motion.time < end { motion.advance(step, false) }
}

fn tilts(motion: Motion) -> List<Bool> {
  [low_arm, middle_arm, top_arm, other_arm].map(id => motion.bodies[id].pose.tilt.abs() > 0.001)
}

test "a cut tilts the arms above it one at a time, and then lifts the balloon" {
  var mobile = Castle.chandelier.mobile()
  var motion = Motion(parts_of(mobile))
  mobile.cut(hall_sandbag)
  motion.follow(parts_of(mobile))
  run(edit motion, 0.4)
  expect tilts(motion) == [true, false, false, false]
  run(edit motion, 0.22)
  expect tilts(motion) == [true, true, false, false] and motion.altitude == 900.0
  run(edit motion, 0.3)
  expect tilts(motion) == [true, true, true, false] and motion.altitude > 900.0
  run(edit motion, 10.0)
  expect motion.altitude.is_near(1400.0, 0.1)
}

test "after any moves, nothing jumps, and all comes to rest even on a slow screen" (
  moves: List<(u8, u8)>,
) {
  var mobile = Castle.cascade.mobile()
  var motion = Motion(parts_of(mobile))
  for (from, to) in moves[..min(moves.size, 6)] {
    pieces = mobile.pieces()
    mobile.move(pieces[from % pieces.size].id, pieces[to % pieces.size].hook) catch :from_itself {
      continue
    }

    // The arms that the move took away are no longer drawn.
    before = motion.figures.filter(it => it.part.kind != :arm or mobile.root.has(it.id))
    motion.follow(parts_of(mobile))
    expect are_within(0.001, before, motion)
    run(edit motion, 0.2, step: 0.05)
  }

  run(edit motion, 20.0, step: 0.05)
  expect are_within(1.0, Motion(parts_of(mobile)).figures, motion)
}

fn are_within(distance: F64, figures: [Figure], motion: Motion) -> Bool {
  figures.all(it => motion.figure(it.id) is some(now) and (now.top - it.top).length() < distance)
}

test "the heaviest castle can be balanced, and comes to rest after a gale" {
  set_time_limit(120s)
  var mobile = mobile_of(chain_of_towers(:bare))
  var motion = Motion(parts_of(mobile))
  for _ in 0..21 { _ = mobile.add_sandbag(9, :under(0)) }
  mobile.balance()
  expect mobile.pieces().size == 48 and mobile.root.load() == 229

  // The arms carry from 1 to 20 sandbags against one, and five to one is the most that levels.
  expect flight.trim(mobile) == flight.Trim { tilted: 15, marked: 15 }
  motion.follow(parts_of(mobile))
  for figure in copy motion.figures { motion.blow(figure.top, 1.4) }
  run(edit motion, 60.0, step: 0.05)
  expect are_within(1.0, Motion(parts_of(mobile)).figures, motion) and motion.altitude < 0.1
}

// Squares that cover all that's drawn of a piece, as their middles and half widths.
fn outline_of(figure: Figure) -> List<(Point, F64)> {
  if figure.part.kind == :arm {
    return [(figure.top, 22.0)] + List.filled_by(9, i => (figure.wire().point(F64(i) / 8.0), 5.0))
  }

  scale = figure.scale()
  side = vec2(size_of(figure.part.kind).0 * scale, 0.0)
  corners = [figure.top, figure.down(1.0)].flat_map(at => [(at - side, 1.0), (at + side, 1.0)])
  scissors = (figure.top + vec2(13.0, -17.0) * scale, 11.0 * scale)
  if figure.part.kind is :sandbag(_) { corners + [scissors] } else { corners }
}

fn expect_to_stay_in_view(mobile: Mobile) {
  var motion = Motion(parts_of(mobile))
  for step in 0..2400 {
    motion.advance(0.05, true)
    if step < 200 or step % 10 != 0 { continue }
    frame = motion.frame()
    for (at, half) in motion.figures.flat_map(outline_of) {
      expect frame.left <= at.x - half and at.x + half <= frame.right
      expect frame.top <= at.y - half and at.y + half <= frame.bottom
    }
  }
}

test "the breeze takes no part of any castle out of view" (castle: Castle, changes: Changes) {
  set_time_limit(120s)
  expect_to_stay_in_view(changed(castle, changes))
}

test "the breeze takes no part of a chain of towers out of view, under any number of arms" {
  set_time_limit(120s)
  var mobile = mobile_of(chain_of_towers(:sandbag(7, 9)))
  weight: SandWeight = each(1, 9)
  for _ in 0..each(1, 4, 20) { _ = mobile.add_sandbag(weight, :balloon) }
  if each(true, false) { mobile.balance() }
  expect_to_stay_in_view(mobile)
}

test "the starting castles are framed closely, so that they look large" {
  (castle, width, height) = each(
    (Castle.chandelier, 904.0, 784.0),
    (Castle.cascade, 888.0, 937.0),
    (Castle.counterweights, 992.0, 947.0),
  )
  frame = Motion(parts_of(castle.mobile())).frame()
  expect frame.width().is_near(width, 0.04 * width)
    and frame.height().is_near(height, 0.04 * height)
}
