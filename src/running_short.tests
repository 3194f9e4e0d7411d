// What a mineral does when there's too little of something for it.
import sim
import ./cooling { Plan }
import ./generated { for_drawn_rules, kinds_without_r }
import ./history { History }
import ./rules { Mineral }
import ./rules_file

// The second step of apatite takes the last of the phosphorus.
test "no mineral goes on forming once what it contains has run out" {
  rules = rules_file.parse("""
    water 0
    wall 0
    cool 1200 to 1000 by 10
    element P2O5 wt% 0.15 0 0.05
    mineral apatite
      below 1200
      rate 0.02
      contains P2O5 42
    mineral monazite
      below 1175
      rate 0.02
      contains P2O5 30
    """)
  last_steps = History(rules, rules.candidate(0)).crops.map(crop => crop?.last_step)
  expect last_steps == [some(2), none]
}

// Says whether there's too little of one of its contents for a whole step, by more than rounding.
fn is_short(mineral: Mineral, masses: [F64], degrees: F64) -> Bool {
  full = (masses.sum() - 1e-5) * (1.0 - (1.0 - mineral.rate).pow(degrees))
  mineral.contents.any(content => {
    content.fraction >= 1e-38 and masses[content.component] < 0.999 * full * content.fraction
  })
}

// No tolerance would do here, since the table of minerals counts any mass at all as growth.
test "a mineral that runs short leaves none of something, and stops for good" (_run: u8) {
  for_drawn_rules(kinds_without_r, rules => {
    candidate = rules.candidate(Sim.below(rules.candidate_count()))
    crops = History(rules, candidate).crops
    var masses = rules.mixture(candidate).map(mass => F64(F32(mass))), before = copy masses
    _ = Plan(rules).cool([candidate], rules.temperatures.size, on_transfer: (transfer, taken) => {
      masses[transfer.component] -= F64(taken[0])
      if transfer.component != rules.unlisted() { return }  // That's the last that a crystal takes.

      mineral = rules.minerals[transfer.mineral]
      if is_short(mineral, before, F64(rules.temperatures[0] - rules.temperatures[1])) {
        expect mineral.contents.any(content => masses[content.component] == 0.0)
        expect (crops[transfer.mineral]?.last_step else 0) <= transfer.step
      }

      before = copy masses
    })
  })
}

test "a mineral that runs short takes what it would at a rate that's just enough" (_run: u8) {
  for_drawn_rules([:starved, :starved_with_r], drawn => {
    var rules = copy drawn
    rules.temperatures.truncate(2)
    candidate = rules.candidate(Sim.below(rules.candidate_count()))
    rules.minerals[1].rate = sim.one_of([0.3, 0.9, 1.0])
    starved = History(rules, candidate)

    scarce = rules.minerals[1].contents[0]
    crystal = rules.mixture(candidate)[scarce.component] / scarce.fraction
    share = crystal / (1.0 - (starved.crops[0]?.mass else 0.0))
    degrees = F64(rules.temperatures[0] - rules.temperatures[1])
    rules.minerals[1].rate = 1.0 - (1.0 - share).pow(1.0 / degrees)
    for component, fed in History(rules, candidate).liquids[1] {
      tolerance = 1e-5 * (fed + starved.liquids[0][component])
      expect starved.liquids[1][component].is_near(fed, tolerance)
    }
  })
}

// Scaling leaves some of these a little short of 100 wt%.
test "a wall rock that's listed in full brings no unlisted rock for a mineral to grow from" {
  rules = rules_file.parse("""
    water 0
    wall 0
    assimilate 0.5
    cool 5 to 0 by 1
    element A wt% 50 {each("60.1", "60.2", "60.3", "60.4", "60.5", "60.6", "60.7")} 1
    element B wt% 50 40 1
    mineral steady
      below 3000
      rate 1
      contains A 100
    mineral unlisted
      below 3000
      rate 1
    """)
  expect History(rules, rules.candidate(0)).crops[1] is none
}
