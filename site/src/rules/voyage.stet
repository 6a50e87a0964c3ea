// What's kept between visits to the page.
import json { Json }
import ./branch { Branch, Tower }
import ./castles { Castle }
import ./flight { Place }
import ./mobile { Mobile }
import ./specs { has_no_repeats, tower_count }

pub data Voyage { tree: Branch = :bare, visited: List<Place> = [] }
pub Voyage is Json

pub fn to_text(voyage: Voyage) -> Text {
  json.encode_deep(voyage) catch _ { panic("a mobile has too few pieces to be too deep") }
}

// Saved text may have been edited, so anything but a whole castle gives way to a new one.
pub fn Voyage.mobile(self) -> Mobile {
  claim if has_no_repeats(@tree) and has_each_tower_once(@tree) {
    result.root == @tree
  } else {
    if Castle.chandelier.mobile() returns new { result == new }
  }

  if Mobile.of(@tree) is some(mobile) and is_whole(mobile) { return mobile }
  Castle.chandelier.mobile()
}

// Lists no place twice.
pub fn Voyage.places(self) -> List<Place> {
  claim every place: Place {
    result.count(other => other == place) == Int(@visited.has(place))
  }

  Place.all.filter(place => @visited.has(place))
}

spec fn has_each_tower_once(tree: Branch) -> Bool {
  every tower in Tower.all { tower_count(tree, tower) == 1 }
}

fn is_whole(mobile: Mobile) -> Bool {
  claim result == has_each_tower_once(mobile.root)

  pieces = mobile.pieces()
  Tower.all.all(tower => pieces.count(piece => piece.kind == :tower(tower)) == 1)
}
