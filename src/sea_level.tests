// A meter of ice on a cell of this area weighs 362.5 gigatonnes.
const area = 362.5e12 / 917.0

test "each 362.5 gigatonnes above flotation is a millimeter of sea, whatever the cause" {
  above_flotation = Ledger {
    opening: 50_000_000,
    snow: 2_000_000,
    flow: -7_000_000,
    melt: 0,
    icebergs: -1_000_000,
    closing: 44_000_000,
  }

  sea = by_cause(above_flotation, area)
  expect sea.snow.is_near(-2.0, 1e-12) and sea.flow.is_near(7.0, 1e-12) and sea.melt == 0.0
  expect sea.icebergs.is_near(1.0, 1e-12) and sea.total.is_near(6.0, 1e-12)
}
