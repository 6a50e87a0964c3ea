import ./castles { Castle }

fn cut_sandbag(edit mobile: Mobile, weight: Int) {
  bag = mobile.pieces().first_where(piece => piece.kind == :sandbag(weight)) else panic("it's gone")
  mobile.cut(bag.id)
}

test "each stone is a hundred meters, down to the ground" {
  expect altitude(40) == 3000 and altitude(69) == 100
  expect altitude(70) == 0 and altitude(200) == 0
}

test "a cut tilts just the arms above it, and the castle moors once they're level" {
  var mobile = Castle.chandelier.mobile()
  expect mooring(mobile) is none
  cut_sandbag(edit mobile, 3)
  expect trim(mobile) == Trim { tilted: 2, marked: 0 }
  expect mooring(mobile) is none
  mobile.balance()
  expect mooring(mobile) == Place.monastery
}

test "a marked arm keeps the castle from mooring" {
  var mobile = Castle.counterweights.mobile()
  cut_sandbag(edit mobile, 4)
  cut_sandbag(edit mobile, 5)
  mobile.balance()
  expect altitude(mobile.root.load()) == Place.eyrie.altitude
  expect trim(mobile) == Trim { tilted: 2, marked: 2 }
  expect mooring(mobile) is none
}
