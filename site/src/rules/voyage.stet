// What's kept between visits to the page.
import json { Json }
import ./branch { Branch, Tower }
import ./castles { Castle }
import ./flight { Place, mooring }
import ./mobile { Mobile }
import ./specs { has_each_tower_once, has_no_repeats }

pub data Voyage { tree: Branch = :bare, visited: List<Place> = [] }
pub Voyage is Json

pub fn to_text(voyage: Voyage) -> Text {
  json.encode_deep(voyage) catch _ { panic("a mobile has too few pieces to be too deep") }
}

// Saved text may have been edited, or written by another version. It counts as unreadable unless it
// has a whole castle, since the slot then keeps a copy before it saves over it.
pub fn from_text(text: Str) -> Voyage? {
  claim if json.try_decode<Voyage>(text) is some(saved)
      and has_no_repeats(saved.tree)
      and has_each_tower_once(saved.tree) {
    result == saved
  } else {
    result is none
  }

  voyage = try json.try_decode<Voyage>(text)
  if is_whole(try Mobile.of(voyage.tree)) { voyage } else { none }
}

data Logbook { visited: List<Text> }
Logbook is Json

// A new castle, with whatever stamps can still be read from this text.
pub fn rescued_from(text: Str) -> Voyage {
  logbook = json.try_decode<Logbook>(text) else return Voyage {}
  Voyage { visited: logbook.visited.filter_map(name => Place.from_name(name)) }
}

// Anything but a whole castle gives way to a new one.
pub fn Voyage.mobile(self) -> Mobile {
  claim if has_no_repeats(@tree) and has_each_tower_once(@tree) {
    result.root == @tree
  } else {
    if Castle.chandelier.mobile() returns new { result == new }
  }

  if Mobile.of(@tree) is some(mobile) and is_whole(mobile) { return mobile }
  Castle.chandelier.mobile()
}

// Lists no place twice.
pub fn Voyage.places(self) -> List<Place> {
  claim every place: Place {
    result.count(other => other == place) == Int(@visited.has(place))
  }

  Place.all.filter(place => @visited.has(place))
}

// Puts `mobile` in place of the castle that a tab last saw here, and logs its mooring. Returns
// false if there's another castle here by now. If there's none, as when the browser has emptied its
// storage, the tab's own logbook comes back too.
pub fn Voyage.record(edit self, seen: Voyage, mobile: Mobile) -> Bool {
  claim result == (old @tree == seen.tree or old @tree == :bare)
  claim if result { @tree == mobile.root } else { self == old self }

  // No stamp is ever lost, and only a mooring earns one.
  claim if result and mooring(mobile) returns moored {
    every place: Place {
      @visited.has(place) == (old @visited.has(place) or seen.visited.has(place) or moored == place)
    }
  }

  if @tree != seen.tree and @tree != :bare { return false }
  @tree = mobile.root
  @visited += seen.visited.filter(place => not @visited.has(place))
  if mooring(mobile) is some(place) and not @visited.has(place) { @visited.push(place) }
  true
}

fn is_whole(mobile: Mobile) -> Bool {
  claim result == has_each_tower_once(mobile.root)

  pieces = mobile.pieces()
  Tower.all.all(tower => pieces.count(piece => piece.kind == :tower(tower)) == 1)
}
