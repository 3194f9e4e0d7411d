import sim
import ./rules_file

test "a tile's parts cover it once, and are smaller" (waters: u8, walls: u8, r_values: u8) {
  (last_wall, last_r) = sim.one_of([
    (walls % 60, 0),
    (0, r_values % 100),
    (walls % 30, r_values % 4),
    (1, r_values % 60),
  ])
  rules = rules_file.parse("""
    water 0 to {F64(waters) / 100.0} by 0.01
    wall 0 to {last_wall} by 1
    assimilate 0 to {F64(last_r) / 100.0} by 0.01
    cool 900
    element K wt% 1 1 1
    """)
  var tile = Tile.whole(rules)
  while tile.size() > 1 {
    (parts, expected) = (tile.split(rules), tile.numbers(rules))
    covered = parts.flat_map(part => part.numbers(rules))
    expect parts.size > 1 and covered.sorted() == expected
    expect expected.has(tile.middle_number(rules))
    tile = parts[Sim.below(parts.size)]
  }
}

test "r isn't cut while the walls span more wall rock" {
  (walls, parts) = each(("0 to 10 by 1", 2), ("0 to 1 by 0.1", 4))
  rules = rules_file.parse(
    "water 0\nwall {walls}\nassimilate 0 to 0.1 by 0.01\ncool 900\nelement K wt% 1 1 1"
  )
  expect Tile.whole(rules).split(rules).size == parts
}
