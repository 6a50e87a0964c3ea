import ./flight

test "every castle starts whole and level, at 900 m" {
  mobile = each(Castle.all).mobile()
  kinds = mobile.pieces().map(piece => piece.kind)
  for kind in Tower.all { expect kinds.count(other => other == :tower(kind)) == 1 }
  for weight in 1..=6 { expect kinds.has(:sandbag(weight)) }
  expect flight.trim(mobile).is_level()
  expect flight.altitude(mobile.root.load()) == 900
}
