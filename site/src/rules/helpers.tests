// Ways for the tests to build a mobile.
import ./branch { Branch, SandWeight, Tower }
import ./castles { Castle }
import ./mobile { Mobile }

pub fn mobile_of(tree: Branch) -> Mobile { Mobile.of(tree) else panic("its ids differ") }

// The seven towers, with the ids 0 to 6, hung one below another over `lowest`.
pub fn chain_of_towers(lowest: Branch) -> Branch {
  var tree = lowest
  for id, tower in Tower.all { tree = :tower(id, tower, tree) }
  tree
}

// The numbers pick from the pieces that there are at the time. `stack` hangs one under a tower.
pub type Change = stack(u8, u8) | move(u8, u8) | add(SandWeight, u8) | cut(u8) | balance

// With the arms that they need, this many new pieces still fit on a starting castle.
const most_added = 14

pub type Changes = List<Change> where it.size <= most_added
pub type Sandbags = List<(SandWeight, u8)> where it.size <= most_added

pub fn changed(castle: Castle, changes: [Change]) -> Mobile {
  var mobile = castle.mobile()
  for change in changes {
    pieces = mobile.pieces()
    towers = pieces.filter(piece => piece.kind is :tower(_))
    sandbags = pieces.filter(piece => piece.kind is :sandbag(_))
    match change {
      :stack(from, to) => mobile.move(pieces[from % pieces.size].id, :under(towers[to % 7].id))
      :move(from, to) => mobile.move(pieces[from % pieces.size].id, pieces[to % pieces.size].hook)
      :add(weight, to) => _ = mobile.add_sandbag(weight, pieces[to % pieces.size].hook)
      :cut(which) => if not sandbags.is_empty() { mobile.cut(sandbags[which % sandbags.size].id) }
      :balance => mobile.balance()
    } catch :from_itself {
      // A move that's refused leaves a castle that's just as good to try.
    }
  }

  mobile
}

// These changes crowd a castle and leave ends bare, which random ones seldom do.
pub fn adding_then_cutting(sandbags: Sandbags, cuts: [u8]) -> List<Change> {
  sandbags.map(((weight, to)) => Change.add(weight, to)) + cuts.map(which => Change.cut(which))
}
