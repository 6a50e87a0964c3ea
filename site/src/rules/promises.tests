// A second opinion on the mobile's changes, from a plain model that has no tree. It's only a list
// of pieces, each of which names its hook, and the pivot of each arm.
import ./branch { Branch, Hook, Kind, SandWeight, max_pieces }
import ./helpers { mobile_of }
import ./mobile { Moved }

// The numbers pick from the pieces and the hooks that there are at the time.
type Step =
  | move(piece: u8, hook: u8)
  | swap(first: u8, second: u8)
  | add(SandWeight, hook: u8)
  | halve(piece: u8)
  | remove(piece: u8)
  | slide(piece: u8, Way)
  | balance

// A pivot is the lengths to its left and to its right.
type Model { pieces: List<Piece>, pivots: Map<Id, (Int, Int)> }

fn Model.hooks(self) -> List<Hook> {
  var hooks: List<Hook> = [:balloon]
  for piece in @pieces {
    if piece.kind is :tower(_) { hooks.push(:under(piece.id)) }
    if piece.kind is :arm { hooks += [:left_end(piece.id), :right_end(piece.id)] }
  }

  hooks
}

// Whether climbing from `hook` to the balloon passes `above`.
fn Model.leads_to(self, hook: Hook, above: Hook) -> Bool {
  if hook == above { return true }
  match hook {
    :balloon => false
    :under(id) | :left_end(id) | :right_end(id) =>
      @pieces.any(piece => piece.id == id and @leads_to(piece.hook, above))
  }
}

fn Model.load(self, hook: Hook) -> Int {
  @pieces.filter(piece => @leads_to(piece.hook, hook)).sum(piece => piece.kind.weight())
}

fn Model.unused_id(self, except: Int) -> Id {
  var id = 0
  while id == except or @pieces.any(piece => piece.id == id) { id += 1 }
  id
}

fn Model.hang(edit self, id: Id, kind: Kind, hook: Hook) {
  taken = @pieces.find_where(piece => piece.hook == hook)
    else return @pieces.push(Piece { id, kind, hook })
  arm = @unused_id(id)
  @pivots[arm] = (1, 1)
  @pieces[taken].hook = :left_end(arm)
  @pieces += [Piece { id: arm, kind: :arm, hook }, Piece { id, kind, hook: :right_end(arm) }]
}

// The branch is hung first, and then its gap is closed. The mobile takes the arm away first.
fn Model.move(edit self, piece: Piece, hook: Hook) -> Moved {
  if hook is not :under(_) and hook.owner() == piece.hook.owner() {
    @exchange(piece.hook, hook)
    return Moved { landing: :on_the_other_end }
  }

  @pieces.retain(other => other != piece)
  new_arm = @unused_id(piece.id)
  @hang(piece.id, piece.kind, hook)
  var gap = piece.hook
  while gap is :left_end(arm) | :right_end(arm) and not @pieces.any(other => other.hook == gap) {
    gap = @take_away(arm)
  }

  neighbor = @pieces.first_where(other => other.hook == :left_end(new_arm))
  var moved = Moved { landing: if neighbor is some(other) { :beside(other.id) } else { :alone } }
  if piece.hook is :left_end(arm) | :right_end(arm) {
    if not @pieces.any(other => other.id == arm) { moved.lost_arm = arm }

    // The mobile gives a new arm the id of the first one that went.
    @rename(new_arm, arm)
  }

  moved
}

fn Model.exchange(edit self, first: Hook, second: Hook) {
  for edit piece in @pieces {
    if piece.hook == first {
      piece.hook = second
    } else if piece.hook == second {
      piece.hook = first
    }
  }
}

// Whatever hung from the piece takes its hook, which is returned.
fn Model.take_away(edit self, id: Id) -> Hook {
  hook = @pieces.first_where(piece => piece.id == id)?.hook else panic("it's there")
  @pieces.retain(piece => piece.id != id)
  for edit piece in @pieces {
    if piece.hook.owner() == id { piece.hook = hook }
  }

  hook
}

fn Model.rename(edit self, arm: Id, id: Id) {
  at = @pieces.find_where(piece => piece.id == arm) else return
  @pieces[at].id = id
  @pivots[id] = @pivots[arm]
  @exchange(:left_end(arm), :left_end(id))
  @exchange(:right_end(arm), :right_end(id))
}

fn Model.bare_ends(self) -> Int {
  @hooks()
    .count(hook => hook is :left_end(_) | :right_end(_) and not @pieces.any(it => it.hook == hook))
}

// Each side is as long as the other side is heavy, as far as the beads allow.
fn Model.balance(edit self) {
  for arm in @pivots.keys() {
    (left, right) = (@load(:left_end(arm)), @load(:right_end(arm)))
    @pivots[arm] = match (left, right) {
      (0, 0) => (1, 1)
      _ if left > 5 * right => (1, 5)
      _ if right > 5 * left => (5, 1)
      else => (right, left)
    }
  }
}

fn move_in_both(edit mobile: Mobile, edit model: Model, piece: Piece, hook: Hook) {
  is_own_hook = hook != piece.hook and model.leads_to(hook, piece.hook)
  expect mobile.hooks_for(piece.id).has(hook) != is_own_hook
  if is_own_hook {
    expect mobile.move(piece.id, hook) fails :from_itself
    return
  }

  bare_ends = model.bare_ends()
  before = copy mobile
  (moved, expected) = (mobile.move(piece.id, hook), model.move(piece, hook))
  expect moved == if mobile == before { Moved { landing: :where_it_was } } else { expected }
  expect model.bare_ends() <= bare_ends
}

fn swap_in_both(edit mobile: Mobile, edit model: Model, first: Piece, second: Piece) {
  is_in_line = model.leads_to(first.hook, second.hook) or model.leads_to(second.hook, first.hook)
  expect mobile.swaps_for(first.id).has(second) != is_in_line
  if is_in_line {
    expect mobile.swap(first.id, second.id) fails :not_apart
    return
  }

  before = copy mobile
  for _ in 0..2 { mobile.swap(first.id, second.id) }
  expect mobile == before
  mobile.swap(first.id, second.id)
  model.exchange(first.hook, second.hook)
}

// The model lists every notch, and takes the nearest one that's on that side.
fn slide_in_both(edit mobile: Mobile, edit model: Model, piece: Piece, way: Way) {
  lever = mobile.root.find(piece.id).lever() else return
  (load, from) = (model.load(piece.hook), model.pivots[piece.id])
  var stops: List<(Int, Int)> = [(1, 5)]
  for nths in 1..load {
    if load < 6 * nths < 5 * load { stops.push((nths, load - nths)) }
  }

  stops.push((5, 1))
  next = match way {
    :left => stops.last_where(stop => stop.0 * from.1 < stop.1 * from.0)
    :right => stops.first_where(stop => stop.0 * from.1 > stop.1 * from.0)
  }

  if next is some(stop) { model.pivots[piece.id] = stop }
  if next_notch(lever.pivot, load, way) is some(notch) { mobile.slide(piece.id, notch) }
}

// The model pours a stone at a time, for as long as that leaves the left half no lighter.
fn halve_in_both(edit mobile: Mobile, edit model: Model, piece: Piece) {
  :sandbag(weight) = piece.kind else {
    expect mobile.halve(piece.id) fails :not_a_sandbag
    return
  }

  var left: Int = weight, right = 0
  while left - 1 >= right + 1 {
    left -= 1
    right += 1
  }

  if right == 0 {
    expect mobile.halve(piece.id) fails :too_light
    return
  }

  id = model.unused_id(-1)
  expect mobile.halve(piece.id) == id
  model.pieces.retain(other => other != piece)
  model.hang(piece.id, :sandbag(left), piece.hook)
  model.hang(id, :sandbag(right), piece.hook)
}

fn remove_from_both(edit mobile: Mobile, edit model: Model, piece: Piece) {
  ends = [Hook.left_end(piece.id), Hook.right_end(piece.id)]
  match piece.kind {
    :sandbag(_) => mobile.cut(piece.id)
    :arm if model.pieces.count(other => ends.has(other.hook)) < 2 => mobile.remove_arm(piece.id)
    else => return
  }

  _ = model.take_away(piece.id)
}

fn expect_same(mobile: Mobile, model: Model, is_just_balanced: Bool) {
  expect mobile.pieces().sorted_by(piece => piece.id) == model.pieces.sorted_by(piece => piece.id)
  for piece in model.pieces {
    lever = mobile.root.find(piece.id).lever() else continue
    (left, right) = (model.load(:left_end(piece.id)), model.load(:right_end(piece.id)))
    expect lever.left_load == left and lever.right_load == right
    lengths = model.pivots[piece.id]
    expect lever.pivot.left * lengths.1 == lever.pivot.right * lengths.0
    if is_just_balanced {
      can_level = left <= 5 * right and right <= 5 * left
      expect lever.is_level() == can_level and lever.is_marked() != can_level
    }
  }
}

test "any run of changes agrees with the plain model" (steps: List<Step>) {
  towers =
    Branch.arm(3, Pivot { left: 3, right: 2 }, :tower(4, :turret, :bare), :tower(5, :belfry, :bare))
  var mobile =
    mobile_of(:arm(0, Pivot { left: 1, right: 4 }, :tower(1, :keep, :sandbag(2, 4)), towers))
  var model = Model { pieces: mobile.pieces(), pivots: Map() }
  model.pivots[0] = (1, 4)
  model.pivots[3] = (3, 2)
  for step in steps {
    // mobile.tests has the mobile that's full.
    if model.pieces.size > max_pieces - 2 { return }
    pieces = copy model.pieces
    hooks = model.hooks()
    match step {
      :move(piece, hook) =>
        move_in_both(edit mobile, edit model, pieces[piece % pieces.size], hooks[hook % hooks.size])
      :swap(first, second) => swap_in_both(
        edit mobile,
        edit model,
        pieces[first % pieces.size],
        pieces[second % pieces.size],
      )
      :add(weight, hook) => {
        id = model.unused_id(-1)
        expect mobile.add_sandbag(weight, hooks[hook % hooks.size]) == id
        model.hang(id, :sandbag(weight), hooks[hook % hooks.size])
      }
      :halve(piece) => halve_in_both(edit mobile, edit model, pieces[piece % pieces.size])
      :remove(piece) => remove_from_both(edit mobile, edit model, pieces[piece % pieces.size])
      :slide(piece, way) => slide_in_both(edit mobile, edit model, pieces[piece % pieces.size], way)
      :balance => {
        mobile.balance()
        model.balance()
      }
    }

    expect_same(mobile, model, step is :balance)
  }
}
