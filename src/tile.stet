// A rectangle of neighboring candidates.
import ./rules { Rules }

// Some positions in the list of waters or of walls, including `last`.
pub data Run { first: Size, last: Size } where first <= last

pub data Tile { waters: Run, walls: Run }

pub fn Tile.first_number(self, rules: Rules) -> Size { rules.number(@waters.first, @walls.first) }
pub fn Tile.last_number(self, rules: Rules) -> Size { rules.number(@waters.last, @walls.last) }

pub fn Tile.each_number(self, rules: Rules, visit: fn(Size)) {
  for water in @waters.first..=@waters.last {
    for wall in @walls.first..=@walls.last { visit(rules.number(water, wall)) }
  }
}
