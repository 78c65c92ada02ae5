// Runs a year in steps that are short enough for the flow to be stable.

import ./calving { CalvingThickness }
import ./climate { Second, Snowfall, Span, Weathering, seconds_per_year }
import ./column { Column, Thickness, TooThick, has_same_bed, max_cells }
import ./forces { Valley }
import ./ledger { Change, Changes }
import ./motion { Motion }
import ./transport { Share, whole_share }

// Without a limit, a mistyped setting could keep one call busy for hours. This one lets ice cross
// some 40,000 cells in a year.
const max_steps = 100_000

// The year would take more steps than that, or one that's shorter than a second.
pub data TooFast {}

// What acts on the ice for a year. The lists have an amount for each cell.
pub data Conditions {
  valley: Valley,
  calving_thickness: CalvingThickness,
  snowfall: List<Snowfall>,
  ocean_melt: List<Thickness>,
}

// Only snow adds ice, flow neither adds nor removes any, and ocean melt doesn't raise the sea.
// These are the changes in the year's first `seconds`.
spec fn is_physical(changes: Changes, snowfall: [Snowfall], seconds: Int) -> Bool {
  climate.follows_signs(changes.snow, snowfall)
    and climate.is_within_reach(changes.snow, max_cells, seconds)
    and changes.flow.ice == 0
    and changes.melt.ice <= changes.melt.above_flotation == 0
    and changes.icebergs.ice <= changes.icebergs.above_flotation <= 0
    and changes.icebergs.ice <= changes.off_end.ice <= changes.off_end.above_flotation <= 0
}

// These say that the amounts are the totals of one cause's calls so far.
pub spec fn is_snow_total(ice: Int, above_flotation: Int) -> Bool {
  ice == climate.snow_and_melt.calls.sum(call => call.result?.snow.ice else 0)
    and above_flotation
      == climate.snow_and_melt.calls.sum(call => call.result?.snow.above_flotation else 0)
}

pub spec fn is_melt_total(ice: Int) -> Bool {
  ice == climate.snow_and_melt.calls.sum(call => call.result?.melt.ice else 0)
}

// Calving takes no ice from above flotation, so that all went off the end of the bed.
pub spec fn is_iceberg_total(ice: Int, above_flotation: Int) -> Bool {
  calved = calving.calve.calls.sum(call => call.result?.ice else 0)
  ice == calved + transport.move_ice.calls.sum(call => call.result?.ice else 0)
    and above_flotation == transport.move_ice.calls.sum(call => call.result?.above_flotation else 0)
}

pub spec fn is_off_end_total(ice: Int) -> Bool {
  ice == transport.move_ice.calls.sum(call => call.result?.ice else 0)
}

spec fn is_booked(changes: Changes) -> Bool {
  is_snow_total(changes.snow.ice, changes.snow.above_flotation)
    and is_melt_total(changes.melt.ice)
    and is_iceberg_total(changes.icebergs.ice, changes.icebergs.above_flotation)
    and is_off_end_total(changes.off_end.ice)
}

// Says where in the year the latest snow and melt ended.
pub spec fn has_run_until(second: Int) -> Bool {
  (climate.snow_and_melt never called and second == 0)
    or (last climate.snow_and_melt(_, _, _, _, span) returned _ and span.end == second)
}

// `first` is the motion of the columns as they are now. A failure leaves them partway through.
pub fn run_year(edit columns: [Column], first: Motion, conditions: Conditions) -> Changes {
  require 1 <= columns.size <= max_cells
  require first.speeds.size == columns.size, first.back_forces.size == columns.size
  require conditions.snowfall.size == columns.size, conditions.ocean_melt.size == columns.size
  proved require motion.never_climbs(columns, first.speeds) and conditions.valley.cell_length > 0.0

  claim if succeeds {
    result.explains(old columns, columns)
      and is_physical(result, conditions.snowfall, seconds_per_year)
  }

  claim if succeeds { calving.is_all_held(columns, conditions.calving_thickness) }

  claim if succeeds { is_booked(result) and has_run_until(seconds_per_year) }
  claim if succeeds { has_same_bed(columns, old columns) }

  // Only a new glacier can have ice adrift. What's left then has to move without its push.
  adrift = calving.calve(edit columns, conditions.calving_thickness)
  var moving = if adrift.ice == 0 { copy first } else { motion.solve(conditions.valley, columns) }
  var changes = Changes { icebergs: adrift }, now: Second = 0
  for _ in 0..max_steps {
    invariant changes.explains(old columns, columns)
      and is_physical(changes, conditions.snowfall, now)
    invariant is_booked(changes) and has_run_until(now)
    invariant has_same_bed(columns, old columns)
    invariant calving.is_all_held(columns, conditions.calving_thickness)

    span = next_span(now, moving.stable_years)
    changes = changes.plus(run_step(edit columns, moving.speeds, conditions, span))
    now = span.end
    if now == seconds_per_year { return changes }
    moving = motion.solve_from(conditions.valley, columns, moving.back_forces)
  }

  fail TooFast {}
}

// Cuts the rest of the year into equal stable steps, and returns the first.
fn next_span(now: Second, stable_years: F64) -> Span {
  require now < seconds_per_year

  longest = (min(stable_years, 1.0) * F64(seconds_per_year)).floor().to_int(1, seconds_per_year)
    else fail TooFast {}
  remaining = seconds_per_year - now
  Span { start: now, end: now + remaining / remaining.ceil_div(longest) }
}

// Says what flow alone would make of the columns in one step.
spec fn after_flow(columns: [Column], speeds: [F64], cell_length: F64, span: Span) -> List<Column>
    fails TooThick | TooFast {
  var flowed = copy columns
  _ = transport.move_ice(edit flowed, to_shares(speeds, span, cell_length))
  flowed
}

fn run_step(edit columns: [Column], speeds: [F64], conditions: Conditions, span: Span) -> Changes {
  require 1 <= columns.size <= max_cells, speeds.size == columns.size
  require conditions.snowfall.size == columns.size, conditions.ocean_melt.size == columns.size
  proved require motion.never_climbs(columns, speeds) and conditions.valley.cell_length > 0.0

  claim if succeeds { result.explains(old columns, columns) }
  claim if succeeds {
    is_physical(result, conditions.snowfall, span.end - span.start)
  }

  claim if succeeds { is_booked(result) and has_run_until(span.end) }
  claim if succeeds { has_same_bed(columns, old columns) }
  claim if succeeds { calving.is_all_held(columns, conditions.calving_thickness) }

  // Melt goes by the ice as it really was, so it can't reach any that stays on the bed.
  claim before climate.snow_and_melt(_, given, _, _, _) { identical(given, old columns) }

  // Ice that's afloat, or comes into open water, runs aground just if flow and snow bring enough to
  // cover the whole step's melt and still reach the bed.
  claim if succeeds {
    flowed = after_flow(old columns, speeds, conditions.valley.cell_length, span)
    every i, was in old columns {
      if was.cover() is :floating | :sea {
        snow = if flowed[i].cover() is :sea { 0 } else { span.part_of(conditions.snowfall[i]) }
        left = flowed[i].thickness + snow - span.part_of(conditions.ocean_melt[i])
        (columns[i].cover() is :grounded) == (left * 917 >= -was.bed * 1028)
      }
    }
  }

  before_flow = copy columns
  spilled = transport.move_ice(edit columns, to_shares(speeds, span, conditions.valley.cell_length))
  Weathering { snow, melt } = climate.snow_and_melt(
    edit columns,
    before_flow,
    conditions.snowfall,
    conditions.ocean_melt,
    span,
  )
  flow = credit_to_flow(before_flow, columns, snow.plus(spilled))
  calved = calving.calve(edit columns, conditions.calving_thickness)
  Changes { snow, flow, melt, icebergs: spilled.plus(calved), off_end: spilled }
}

// Returns what a step's flow did to the ice above flotation, which is the change that its snow and
// its spill don't account for. That isn't known until after the melt, since ice that flow alone
// would put on the bed may be melted before it gets there.
fn credit_to_flow(before: [Column], after: [Column], snow_and_spill: Change) -> Change {
  require before.size == after.size <= max_cells
  proved require snow_and_spill.has_room()

  change = ledger.take_stock(after).above_flotation - ledger.take_stock(before).above_flotation
  Change { above_flotation: change - snow_and_spill.above_flotation }
}

fn to_shares(speeds: [F64], span: Span, cell_length: F64) -> List<Share> {
  proved require cell_length > 0.0

  // Ice moves only in the direction of its speed.
  claim if succeeds {
    result.size == speeds.size and every i, share in result {
      (share <= 0 or speeds[i] > 0.0) and (share >= 0 or speeds[i] < 0.0)
    }
  }

  share_per_speed = span.years() / cell_length * F64(whole_share)
  speeds.map(speed => to_share(speed * share_per_speed))
}

fn to_share(amount: F64) -> Share {
  amount.round().to_int(-whole_share / 2, whole_share / 2) else fail TooFast {}
}
