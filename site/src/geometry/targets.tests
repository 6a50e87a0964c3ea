import vectors { vec2 }
import ../rules/castles { Castle }
import ./figures { arrange }
import ./plan { Pose, parts_of }

test "every ring and every piece can be reached, however the castle has turned or tilted" {
  var mobile = each(Castle.all).mobile()
  if each(true, false) {
    for piece in mobile.pieces() {
      if piece.kind is :sandbag(_) { mobile.cut(piece.id) }
    }

    mobile.balance()
  }

  turn = each(0.0, 0.8)
  figures = arrange(parts_of(mobile), (part, _) => Pose { ..part.rest, turn })
  eyes = figures.flat_map(figure => figure.eyes())
  for eye in eyes { expect target_at(eye.at, eyes, figures) == :hook(eye.hook) }
  for figure in figures {
    expect target_at(middle_of(figure), eyes, figures) == :piece(figure.id)
  }
}

test "a ring reaches into the open air, but not far up its tower" {
  figures = arrange(parts_of(Castle.chandelier.mobile()), (part, _) => part.rest)
  eyes = figures.flat_map(figure => figure.eyes())
  keep = figures.first_where(figure => figure.part.kind == :tower(:keep)) else panic("it's there")
  tip = keep.down(1.0)
  expect target_at(tip - vec2(0.0, 30.0), eyes, figures) == :piece(keep.id)
  for below in [-20.0, 75.0] {
    expect target_at(tip + vec2(0.0, below), eyes, figures) == :hook(:under(keep.id))
  }

  expect target_at(tip + vec2(0.0, 85.0), eyes, figures) is none
  expect target_at(figures[0].wire().point(0.3), eyes, figures) == :piece(figures[0].id)
}

test "a near miss between two sandbags goes to the nearer, whichever is in front" {
  figures = arrange(parts_of(Castle.chandelier.mobile()), (part, _) => part.rest)
  bag = figures.first_where(figure => figure.part.kind == :sandbag(1)) else panic("it's there")
  other = Figure { ..bag, id: 40, top: bag.top + vec2(50.0, 0.0), depth: each(-100.0, 100.0) }
  pair = each([bag, other], [other, bag])
  expect near_miss(middle_of(bag) + vec2(22.0, 0.0), pair, 0.0) == bag.id
  expect near_miss(middle_of(bag) + vec2(28.0, 0.0), pair, 0.0) == other.id
}

test "a near miss reaches as far from a sandbag or an arm's load as it's meant to, and no further" {
  figures = arrange(parts_of(Castle.chandelier.mobile()), (part, _) => part.rest)
  bag = figures.first_where(figure => figure.part.kind == :sandbag(1)) else panic("it's there")
  slack = each(0.0, 20.0)
  edges = [
    (bag, vec2(-1.0, 0.0), 34.0 + slack),
    (bag, vec2(1.0, 0.0), 34.0 + slack),
    (bag, vec2(0.0, -1.0), 34.0 + slack),
    (bag, vec2(0.0, 1.0), 70.0 + slack),
    (figures[0], vec2(0.6, -0.8), 28.0),
  ]

  for (figure, way, reach) in edges {
    expect near_miss(figure.top + way * (reach - 0.5), figures, slack) == figure.id
    expect near_miss(figure.top + way * (reach + 0.5), figures, slack) is none
  }
}
