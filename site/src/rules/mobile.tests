import ./helpers { mobile_of }
import ./lever { middle }

const turret = Branch.tower(4, :turret, :bare)
const belfry = Branch.tower(5, :belfry, :bare)
const towers = Branch.arm(3, middle, turret, belfry)

// The keep and its sandbag hang against a turret and a belfry.
fn sample() -> Mobile {
  mobile_of(:arm(0, middle, :tower(1, :keep, :sandbag(2, 4)), towers))
}

test "a tree that has a piece twice isn't a mobile" {
  expect Mobile.of(:arm(0, middle, turret, turret)) is none
}

test "a branch moves to a bare hook, and the other end of its arm takes that arm's hook" {
  var mobile = sample()
  mobile.move(1, :under(5))
  expect mobile.root.find(5) == :tower(5, :belfry, :tower(1, :keep, :sandbag(2, 4)))
  expect mobile.root is :arm(3, _, _, _) and not mobile.root.has(0)
}

test "a branch that leaves a tower leaves its hook bare" {
  var mobile = sample()
  mobile.move(2, :under(4))
  expect mobile.root.find(1) == :tower(1, :keep, :bare) and mobile.pieces().size == 6
}

const one_to_two = Pivot { left: 1, right: 2 }

test "a move to the other end of its own arm exchanges the ends, even if that one is bare" {
  other = each(belfry, Branch.bare)
  var mobile = mobile_of(:arm(0, one_to_two, turret, other))
  mobile.move(4, :right_end(0))
  expect mobile.root == :arm(0, one_to_two, other, turret)
  mobile.move(4, :left_end(0))
  expect mobile.root == :arm(0, one_to_two, turret, other)
}

// Moves the turret off two arms that carry nothing else. Returns what's left on arm 7, which has
// had a bare end all along, and so stays.
fn after_leaving_a_chain(hook: Hook) -> Branch {
  chain = Branch.arm(1, one_to_two, :bare, :arm(2, one_to_two, turret, :bare))
  var mobile = mobile_of(:arm(7, middle, :arm(0, one_to_two, chain, belfry), :bare))
  mobile.move(4, hook) catch _ { panic("the move is allowed") }
  :arm(7, _, rest, :bare) = mobile.root else panic("arm 7 stays")
  rest
}

test "a gap closes up through each arm that it leaves bare, even the one that was moved to" {
  expect after_leaving_a_chain(:under(5)) == :tower(5, :belfry, turret)
  for hook in [Hook.left_end(1), Hook.left_end(0)] {
    expect after_leaving_a_chain(hook) == :arm(0, one_to_two, turret, belfry)
  }

  expect after_leaving_a_chain(:right_end(1))
    == :arm(0, one_to_two, :arm(1, one_to_two, :bare, turret), belfry)
  for hook in [Hook.right_end(0), Hook.left_end(7)] {
    expect after_leaving_a_chain(hook) == :arm(2, middle, belfry, turret)
  }
}

test "a gap closes no further up than a tower" {
  hall = Branch.tower(1, :hall, :arm(2, middle, turret, :bare))
  var mobile = mobile_of(:arm(0, middle, hall, :bare))
  mobile.move(4, :right_end(0))
  expect mobile.root == :arm(0, middle, :tower(1, :hall, :bare), turret)
}

test "a branch that's moved to a hook in use shares it by a new arm" {
  var mobile = sample()
  mobile.move(3, :under(1))
  expect mobile.root == :tower(1, :keep, :arm(0, middle, :sandbag(2, 4), towers))
}

test "a branch that's moved to its own hook stays as it was" {
  var mobile = sample()
  mobile.move(3, :right_end(0))
  mobile.move(0, :balloon)
  expect mobile == sample()
}

test "a move says how the branch landed, and which arm it lost" {
  (top, hook, moved) = each(
    (2, Hook.under(1), Moved { landing: :where_it_was }),
    (4, Hook.left_end(3), Moved { landing: :where_it_was }),
    (5, Hook.right_end(0), Moved { landing: :where_it_was }),
    (4, Hook.right_end(3), Moved { landing: :on_the_other_end }),
    (2, Hook.under(4), Moved { landing: :alone }),
    (4, Hook.under(5), Moved { landing: :alone, lost_arm: 3 }),
    (2, Hook.balloon, Moved { landing: :beside(0) }),
    (4, Hook.right_end(0), Moved { landing: :beside(5), lost_arm: 3 }),
  )
  var mobile = sample()
  expect mobile.foresee_move(top, hook) == moved and mobile.move(top, hook) == moved
  expect (mobile == sample()) == (moved.landing == :where_it_was)
}

test "a branch can't hang from itself, however far down" {
  var mobile = sample()
  expect mobile.move(3, :left_end(3)) fails Refusal.from_itself
  expect mobile.move(0, :under(5)) fails Refusal.from_itself
  expect mobile == sample()
}

test "a piece that has gone can't be moved" {
  var mobile = sample()
  expect mobile.move(9, :balloon) fails Refusal.no_such_piece
}

test "two branches swap whole, and swap back" {
  var mobile = sample()
  mobile.swap(2, 3)
  expect mobile.root == :arm(0, middle, :tower(1, :keep, towers), :sandbag(2, 4))
  mobile.swap(2, 3)
  expect mobile == sample()
}

test "a piece can't swap with itself, with one above or below it, or with one that has gone" {
  var mobile = sample()
  for (first, second) in [(3, 3), (0, 5), (5, 0), (1, 2)] {
    expect mobile.swap(first, second) fails Refusal.not_apart
  }

  expect mobile.swap(1, 9) fails Refusal.no_such_piece
  expect mobile == sample()
}

test "nothing hangs from a sandbag" {
  var mobile = sample()
  expect mobile.move(4, :under(2)) fails Refusal.no_such_hook
  expect mobile.add_sandbag(1, :under(2)) fails Refusal.no_such_hook
}

test "only a sandbag can be cut, and only once" {
  var mobile = sample()
  expect mobile.cut(1) fails Refusal.not_a_sandbag
  mobile.cut(2)
  expect mobile.cut(2) fails Refusal.not_a_sandbag
  expect mobile.root.load() == 15
}

test "a sandbag is halved onto a new arm, with any odd stone on the left" {
  (whole, left, right) =
    each((2, 1, 1), (3, 2, 1), (4, 2, 2), (5, 3, 2), (6, 3, 3), (7, 4, 3), (8, 4, 4), (9, 5, 4))
  var mobile = mobile_of(:arm(0, one_to_two, :sandbag(1, whole), towers))
  expect mobile.halve(1) == 2
  halves = Branch.arm(6, middle, :sandbag(1, left), :sandbag(2, right))
  expect mobile.root == :arm(0, one_to_two, halves, towers)
}

test "only a sandbag can be halved, and not one of 1 stone" {
  var mobile = sample()
  for id in [0, 1, 9] { expect mobile.halve(id) fails Refusal.not_a_sandbag }
  quarter = mobile.halve(mobile.halve(2))
  before = copy mobile
  expect mobile.halve(quarter) fails Refusal.too_light
  expect mobile == before
}

test "halving needs room for two more pieces" {
  var mobile = sample()
  for _ in 0..20 { _ = mobile.add_sandbag(9, :balloon) }
  half = mobile.halve(2)
  expect mobile.pieces().size == 48
  expect mobile.halve(2) fails Refusal.full
  mobile.cut(half)
  before = copy mobile
  expect mobile.halve(2) fails Refusal.full
  expect mobile == before
}

test "an arm can be removed once it has a bare end" {
  var mobile = sample()
  expect mobile.remove_arm(3) fails Refusal.not_a_spare_arm
  mobile.move(2, :right_end(3))
  mobile.cut(2)
  mobile.remove_arm(6)
  expect mobile.root.find(3) == towers
}

test "a full mobile takes no more, and refuses only a move that adds an arm and takes none away" {
  var mobile = sample()
  for _ in 0..21 { _ = mobile.add_sandbag(9, :balloon) }
  expect mobile.pieces().size == 48
  expect mobile.add_sandbag(1, :under(4)) fails Refusal.full
  expect mobile.move(2, :balloon) fails Refusal.full
  mobile.swap(2, 5)
  mobile.swap(2, 5)
  mobile.move(4, :under(1))
  mobile.move(5, :under(4))
  expect mobile.pieces().size == 47 and mobile.root.load() == 19 + 21 * 9
}

test "the 48th piece can be the arm that a move needs" {
  var mobile = sample()
  for _ in 0..21 { _ = mobile.add_sandbag(9, :balloon) }
  mobile.cut(46)
  mobile.move(2, :balloon)
  expect mobile.pieces().size == 48
}

test "the 48th piece can be a sandbag on a bare hook" {
  var mobile = sample()
  for _ in 0..21 { _ = mobile.add_sandbag(9, :balloon) }
  last = each(2, 46)
  hook = mobile.pieces().first_where(piece => piece.id == last)?.hook else panic("it's there")
  mobile.cut(last)
  expect mobile.add_sandbag(1, :balloon) fails Refusal.full
  expect mobile.add_sandbag(1, hook) == last
  expect mobile.pieces().size == 48
}

test "balancing changes nothing if sand was added in proportion" {
  pair = Branch.arm(0, middle, :tower(1, :keep, :bare), :tower(2, :chapel, :bare))
  var mobile = mobile_of(pair.balanced())
  _ = mobile.add_sandbag(2, :under(1))
  _ = mobile.add_sandbag(1, :under(2))
  expect trim(mobile).is_level()
  before = copy mobile
  mobile.balance()
  expect mobile == before
}
