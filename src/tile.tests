import sim
import ./rules_file

test "a tile's parts cover it once, and are smaller" (waters: u8, walls: u8) {
  rules = rules_file.parse("""
    water 0 to {F64(waters) / 100.0} by 0.01
    wall 0 to {walls % 60} by 1
    cool 900
    element K wt% 1 1 1
    """)
  var tile = Tile.whole(rules)
  while tile.size() > 1 {
    var parts = List<Tile>(), covered = List<Size>(), expected = List<Size>()
    tile.split(rules, part => parts.push(part))
    for part in parts { part.each_number(rules, number => covered.push(number)) }
    tile.each_number(rules, number => expected.push(number))
    expect parts.size > 1 and covered.sorted() == expected
    expect expected.has(tile.middle_number(rules))
    tile = parts[Sim.below(parts.size)]
  }
}
