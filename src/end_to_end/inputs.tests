// The rules and the lavas that several tests share.

// Half of the liquid crystallizes in each step, which halves its MgO and doubles its Rb and Ba.
pub const halving = """
  water 0
  wall 0 to 50 by 50
  cool 1200 to 1198 by 1
  element MgO wt% 8 0 0.1
  element Rb ppm 10 30 10%
  element Ba ppm 100 100 1 optional
  mineral olivine
    below 1300
    rate 50
    partition MgO 2
  mineral mica
    below 900
    per-water 5
    needs H2O above 1
    rate 1
    contains MgO 20
  """

// These are for `halving`. The first is on neither path.
pub const lavas =
  "id,MgO,Rb,Rb_err,Ba,site\nodd,2,90,2,150,rim\nlate,1,80,,,vent\nearly,4.05,20,,100,\n"

// Nothing cools, and three elements are optional.
pub const with_traces = """
  water 0
  wall 0
  cool 1200
  element SiO2 wt% 51 70 0.6
  element MgO wt% 10 1 0.5
  element Sr ppm 300 100 10% optional
  element Y ppm 20 30 10% optional
  element Ba ppm 100 500 10% optional
  """

// Olivine grows in the last two of three steps.
pub const short_path = """
  water 0
  wall 0
  cool 1220 to 1190 by 10
  element SiO2 wt% 50 70 0.5
  element MgO wt% 10 1 0.3
  mineral olivine
    below 1205
    rate 0.4
    needs MgO above 4
    contains SiO2 40 MgO 45
  """

// Olivine takes Ni and leaves Ba, and water delays it.
pub fn nickel_rules(grid: Str = "water 0\nwall 0") -> Text {
  """
    {grid}
    cool 1220 to 1160 by 10
    element SiO2 wt% 50 70 0.5
    element MgO wt% 10 1 0.3
    element Ni ppm 200 10 10%
    element Ba ppm 100 600 10% optional
    mineral olivine
      below 1205
      per-water -10
      rate 0.4
      contains SiO2 40
      partition MgO 4 Ni 10
    """
}

// The wall rock is rich in Rb, which shows how much has melted. `ranges` has the grid and the
// temperatures. A line that's added at the end is the olivine's.
pub fn rubidium_rules(ranges: Str) -> Text {
  """
    {ranges}
    element SiO2 wt% 50 72 0.6
    element MgO wt% 12 1 0.3
    element Rb ppm 10 200 10%
    mineral olivine
      below 1300
      rate 0.5
      contains SiO2 40 MgO 45
    """
}

// A fifth of the olivine is unlisted rock, which runs out unless wall rock is mixed in.
pub const nearly_all_listed = """
  water 0
  wall 0 to 50 by 50
  cool 1200 to 1190 by 5
  element SiO2 wt% 50 60 0.6
  element MgO wt% 10 8 0.3
  element CaO wt% 39 22 1
  mineral olivine
    below 1300
    rate 1
    contains SiO2 40 MgO 40
  """
