import ./lever { middle }

const turret = Branch.tower(4, :turret, :bare)
const belfry = Branch.tower(5, :belfry, :bare)
const towers = Branch.arm(3, middle, turret, belfry)

// The keep and its sandbag hang against a turret and a belfry.
fn sample() -> Mobile {
  Mobile.of(:arm(0, middle, :tower(1, :keep, :sandbag(2, 4)), towers)) else panic("its ids differ")
}

test "a tree that has a piece twice isn't a mobile" {
  expect Mobile.of(:arm(0, middle, turret, turret)) is none
}

test "a branch moves to a bare hook, and leaves its own hook bare" {
  var mobile = sample()
  mobile.move(1, :under(5))
  expect mobile.root.find(5) == :tower(5, :belfry, :tower(1, :keep, :sandbag(2, 4)))
  expect mobile.root is :arm(0, _, :bare, _)
}

test "a branch that's moved to a hook in use shares it by a new arm" {
  var mobile = sample()
  mobile.move(3, :under(1))
  expect mobile.root.find(1) == :tower(1, :keep, :arm(6, middle, :sandbag(2, 4), towers))
}

test "a branch that's moved to its own hook stays as it was" {
  var mobile = sample()
  mobile.move(3, :right_end(0))
  mobile.move(0, :balloon)
  expect mobile == sample()
}

test "a branch can't hang from itself, however far down" {
  var mobile = sample()
  expect mobile.move(3, :left_end(3)) fails Refusal.from_itself
  expect mobile.move(0, :under(5)) fails Refusal.from_itself
  expect mobile == sample()
}

test "a piece that has gone can't be moved" {
  var mobile = sample()
  expect mobile.move(9, :balloon) fails Refusal.no_such_piece
}

test "nothing hangs from a sandbag" {
  var mobile = sample()
  expect mobile.move(4, :under(2)) fails Refusal.no_such_hook
  expect mobile.add_sandbag(1, :under(2)) fails Refusal.no_such_hook
}

test "only a sandbag can be cut, and only once" {
  var mobile = sample()
  expect mobile.cut(1) fails Refusal.not_a_sandbag
  mobile.cut(2)
  expect mobile.cut(2) fails Refusal.not_a_sandbag
  expect mobile.root.load() == 15
}

test "an arm can be removed once it has a bare end" {
  var mobile = sample()
  expect mobile.remove_arm(3) fails Refusal.not_a_spare_arm
  mobile.move(4, :under(5))
  mobile.remove_arm(3)
  expect mobile.root is :arm(0, _, _, right) and right == :tower(5, :belfry, turret)
}

test "a full mobile takes no more, but its branches still move to bare hooks" {
  var mobile = sample()
  for _ in 0..21 { _ = mobile.add_sandbag(9, :balloon) }
  expect mobile.pieces().size == 48
  expect mobile.add_sandbag(1, :under(4)) fails Refusal.full
  expect mobile.move(4, :under(1)) fails Refusal.full
  mobile.move(4, :under(5))
  expect mobile.root.load() == 19 + 21 * 9
}

test "the 48th piece can be a sandbag on a bare hook, or the arm that a move needs" {
  var mobile = sample()
  for _ in 0..21 { _ = mobile.add_sandbag(9, :balloon) }
  last = each(2, 46)
  hook = mobile.pieces().first_where(piece => piece.id == last)?.hook else panic("it's there")
  mobile.cut(last)
  expect mobile.add_sandbag(1, :balloon) fails Refusal.full
  expect mobile.add_sandbag(1, hook) == last
  expect mobile.pieces().size == 48
  mobile.cut(last)
  mobile.move(4, :balloon)
  expect mobile.pieces().size == 48
}

test "balancing changes nothing if sand was added in proportion" {
  pair = Branch.arm(0, middle, :tower(1, :keep, :bare), :tower(2, :chapel, :bare))
  var mobile = Mobile.of(pair.balanced()) else panic("its ids differ")
  _ = mobile.add_sandbag(2, :under(1))
  _ = mobile.add_sandbag(1, :under(2))
  expect trim(mobile).is_level()
  before = copy mobile
  mobile.balance()
  expect mobile == before
}
