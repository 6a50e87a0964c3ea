// The arrangements to start from. Each has all seven towers, and sandbags of 1 to 6 stone.
import ./branch { Branch, SandWeight, Tower }
import ./lever { middle }
import ./mobile { Mobile }

pub table Castle | title: Str       | summary: Str {
  chandelier     | "Chandelier"     | "Wide and even, with sand under the towers"
  cascade        | "Cascade"        | "Each arm holds one tower, and all the rest"
  counterweights | "Counterweights" | "The sandbags hold the arms up. Cut with care"
}

pub fn Castle.mobile(self) -> Mobile {
  var tree = @tree(), next_id = 0
  number(edit tree, edit next_id)
  Mobile.of(tree.balanced()) else panic("each piece was given its own id")
}

fn Castle.tree(self) -> Branch {
  match self {
    :chandelier => {
      west = arm(ballasted(:observatory, 3), arm(ballasted(:hall, 5), ballasted(:turret, 2)))
      court = arm(tower(:keep), ballasted(:belfry, 1))
      arm(west, arm(court, arm(ballasted(:gatehouse, 6), ballasted(:chapel, 4))))
    }
    :cascade => {
      tip = arm(ballasted(:chapel, 3), arm(tower(:belfry), ballasted(:turret, 1)))
      tail = arm(ballasted(:hall, 4), arm(ballasted(:observatory, 2), tip))
      arm(ballasted(:keep, 6), arm(ballasted(:gatehouse, 5), tail))
    }
    :counterweights => {
      west = arm(sandbag(5), arm(ballasted(:chapel, 2), tower(:hall)))
      east = arm(arm(tower(:gatehouse), ballasted(:turret, 1)), sandbag(4))
      spire = Branch.tower(0, :belfry, ballasted(:observatory, 3))
      arm(west, arm(arm(ballasted(:keep, 6), spire), east))
    }
  }
}

// These leave every id at 0, for `number` to fill in.
fn arm(take left: Branch, take right: Branch) -> Branch { :arm(0, middle, left, right) }
fn sandbag(weight: SandWeight) -> Branch { :sandbag(0, weight) }
fn tower(kind: Tower) -> Branch { :tower(0, kind, :bare) }
fn ballasted(kind: Tower, sand: SandWeight) -> Branch { :tower(0, kind, sandbag(sand)) }

fn number(edit tree: Branch, edit next_id: Int) {
  if tree is :bare { return }
  own_id = next_id
  next_id += 1
  match edit tree {
    :bare => {}
    :sandbag(id, _) => id = own_id
    :tower(id, _, below) => {
      id = own_id
      number(edit below, edit next_id)
    }
    :arm(id, _, left, right) => {
      id = own_id
      number(edit left, edit next_id)
      number(edit right, edit next_id)
    }
  }
}
