// A flowline model of a glacier that ends in the sea, for a program in C to call. The glacier is a
// row of equal cells, from its head at cell 0 toward the sea.

// A panic would abort the C program.
must not panic

import ./src/calving { CalvingThickness }
import ./src/climate
import ./src/column { Column, TooThick, has_same_bed, max_cells, max_height }
import ./src/forces { Valley }
import ./src/input { Problem, Settings }
import ./src/ledger { Ledger, Stock, total_above_flotation, total_ice }
import ./src/motion { Motion, NoBalance }
import ./src/profile { Profile }
import ./src/sea_level { SeaLevel, is_rise }
import ./src/stepping { Conditions, TooFast }
import ./src/study
import ./src/transport

pub type Glacier {
  valley: Valley,
  pub readonly cell_area: F64,
  calving_thickness: CalvingThickness,
  first_stock: Stock,
  pub readonly columns: List<Column>,
  // This is always solved from scratch, so the future depends on the columns alone, and a glacier
  // that's rebuilt from a saved profile carries on exactly as this one would.
  motion: Motion,
}
  claim 1 <= @columns.size <= max_cells
  claim 0 <= @first_stock.ice <= max_cells * max_height
  claim 0 <= @first_stock.above_flotation <= max_cells * max_height
  claim @motion.speeds.size == @columns.size == @motion.back_forces.size
  claim identical(@motion, motion.solve(@valley, @columns))
  claim motion.never_climbs(@columns, @motion.speeds)
  claim 0.0 < @valley.cell_length <= 4e7
  claim 0.0 <= @cell_area <= sea_level.max_cell_area

// What happened in one year.
pub data Year {
  // The glacier at the year's end.
  profile: Profile,
  // All of the ice. Flow only moves it, so that entry is zero.
  ice: Ledger,
  // The part of the ice whose loss raises the sea.
  above_flotation: Ledger,
  sea_level: SeaLevel,
  // The rise in all years so far, in millimeters.
  sea_level_so_far: F64,
  // What that would be if all of the ice lost had raised the sea.
  ice_lost_so_far: F64,
  // The part of `ice.icebergs` that left by the bed's end, and so is negative too. Unless it's
  // zero, the result depends on where the bed ends.
  off_end_units: Int,
}

// Returns settings for a valley of this size, in meters, with usual values for the rest.
export fn default_settings(cell_length: F64, width: F64) -> Settings {
  Settings { cell_length, width }
}

// Makes a glacier from each cell's bed height and ice thickness, in meters. A bed below sea level
// is negative. The thickness may be all zeros, to grow a glacier from snow. Floating ice that
// nothing holds will break off as the first year begins.
export fn Glacier.new(settings: Settings, bed: [F64], thickness: [F64]) -> Glacier fails Problem {
  spec is_valid = settings.has_valid_valley()
    and settings.has_valid_calving()
    and input.are_valid_columns(bed, thickness)

  // Bad input is refused, and good input is never called bad.
  claim is_valid == (succeeds or fails :no_balance)

  // The glacier is the one that the caller described.
  claim if succeeds { input.columns_match(result.columns, bed, thickness) }
  claim if succeeds {
    input.in_units(settings.calving_thickness) == result.calving_thickness
  }

  claim if succeeds { result.valley.cell_length == settings.cell_length }
  claim if succeeds { result.cell_area == settings.cell_length * settings.width }
  claim if succeeds {
    identical(
      result.valley,
      Valley.new(settings.cell_length, settings.width, settings.softness, settings.friction),
    )
  }

  // The running totals start from here.
  claim if succeeds { result.first_stock.counts(result.columns) }

  valley = input.read_valley(settings)
  calving_thickness = input.read_calving_thickness(settings)
  columns = input.read_columns(bed, thickness)
  Glacier {
    valley,
    cell_area: settings.cell_length * settings.width,
    calving_thickness,
    first_stock: ledger.take_stock(columns),
    motion: motion.solve(valley, columns) catch NoBalance(_) { fail :no_balance },
    columns,
  }
}

// Returns the glacier as it is now.
export fn Glacier.profile(self) -> Profile {
  claim result.shows(@columns)
  claim result.shows_landmarks(@columns, @valley.cell_length)

  profile.describe(@columns, @motion.speeds, @valley.cell_length)
}

// Runs one year, given each cell's snowfall and ocean melt in meters of ice. Snow that falls on the
// open sea is ignored, and so is melt wherever no ice floats. A negative snowfall melts the top of
// the ice, up to what's there.
export fn Glacier.advance(edit self, snowfall: [F64], ocean_melt: [F64]) -> Year fails Problem {
  // The year's snow, melt and icebergs are exactly the change in the ice.
  claim if succeeds { result.ice.opening == total_ice(old @columns) }
  claim if succeeds { result.ice.closing == total_ice(@columns) }
  claim if succeeds { result.ice.balances() and result.ice.flow == 0 }
  claim if succeeds { result.ice.melt <= 0 and result.ice.icebergs <= 0 }

  // Snow takes no ice unless some cell's is negative, and adds none unless some cell's is positive.
  claim if succeeds
      and every amount in snowfall { input.in_units(amount) is some(units) and units >= 0 } {
    0 <= result.above_flotation.snow <= result.ice.snow
  }

  claim if succeeds
      and every amount in snowfall { input.in_units(amount) is some(units) and units <= 0 } {
    result.ice.snow <= result.above_flotation.snow <= 0
  }

  // The causes add up to the whole change above flotation, and melt has no part in it.
  claim if succeeds {
    result.above_flotation.opening == total_above_flotation(old @columns)
  }

  claim if succeeds {
    result.above_flotation.closing == total_above_flotation(@columns)
  }

  claim if succeeds {
    result.above_flotation.balances() and result.above_flotation.melt == 0
  }

  // The sea rises by the ice lost from above flotation, so melt never raises it.
  claim if succeeds { result.sea_level.shows(result.above_flotation, @cell_area) }
  claim if succeeds { result.sea_level.melt == 0.0 }

  // The running totals cover every year since the glacier was made.
  claim if succeeds {
    is_rise(result.ice_lost_so_far, total_ice(@columns) - @first_stock.ice, @cell_area)
  }

  claim if succeeds {
    change = total_above_flotation(@columns) - @first_stock.above_flotation
    is_rise(result.sea_level_so_far, change, @cell_area)
  }

  // The caller sees the ice that was counted, and none of it is negative.
  claim if succeeds { result.profile.shows(@columns) }
  claim if succeeds {
    result.profile.shows_landmarks(@columns, @valley.cell_length)
  }

  claim if succeeds {
    every point in result.profile.points { point.ice_units >= 0 and point.thickness >= 0.0 }
  }

  // Each cause is booked with just what its own calls changed. The ledgers balance, so nothing else
  // added ice or took any, and the claims on those calls cover the whole year.
  claim if succeeds {
    stepping.is_snow_total(result.ice.snow, result.above_flotation.snow)
      and stepping.is_melt_total(result.ice.melt)
      and stepping.is_iceberg_total(result.ice.icebergs, result.above_flotation.icebergs)
  }

  // The ice that left by the bed's end is reported exactly, and is among the icebergs.
  claim if succeeds { stepping.is_off_end_total(result.off_end_units) }
  claim if succeeds { result.ice.icebergs <= result.off_end_units <= 0 }

  // Snow and melt go by the caller's amounts, in spans that cover the year with no gap or overlap.
  claim before climate.snow_and_melt(_, _, snow, melt, span) {
    input.amounts_match(snow, snowfall)
      and input.amounts_match(melt, ocean_melt)
      and stepping.has_run_until(span.start)
  }

  claim if succeeds { stepping.has_run_until(climate.seconds_per_year) }

  // Calving goes by the glacier's own limit, and the year ends with no ice adrift.
  claim before calving.calve(_, least) { least == old @calving_thickness }
  claim if succeeds { calving.is_all_held(@columns, @calving_thickness) }

  // Ice that's adrift is gone before it can flow. Snow and melt come after flow, in each step.
  claim before transport.move_ice(given, _) { calving.is_all_held(given, old @calving_thickness) }

  // Calving and flow see the whole glacier. Given a part, they'd shed ice that the rest holds.
  spec cells = old @columns.size
  claim before calving.calve(given, _) { given.size == cells }
  claim before transport.move_ice(given, _) { given.size == cells }

  // Bad input is refused, and good input is never called bad.
  claim input.is_valid_climate(snowfall, ocean_melt, cells)
    == (succeeds or fails :too_thick(_) or fails :too_fast or fails :no_balance)

  // The bed and the settings last from year to year.
  claim has_same_bed(@columns, old @columns)
  claim identical(self, Glacier { ..old self, columns: @columns, motion: @motion })

  // A year that's refused changes nothing.
  claim if fails { identical(self, old self) }
  claim terminates

  conditions = Conditions {
    valley: @valley,
    calving_thickness: @calving_thickness,
    snowfall: input.read_snowfall(snowfall, @columns.size),
    ocean_melt: input.read_ocean_melt(ocean_melt, @columns.size),
  }

  var columns = copy @columns
  changes = stepping.run_year(edit columns, @motion, conditions) catch failure {
    match failure {
      TooThick(ice) => fail :too_thick(ice.cell)
      TooFast(_) => fail :too_fast
      NoBalance(_) => fail :no_balance
    }
  }

  (opening, closing) = (ledger.take_stock(@columns), ledger.take_stock(columns))
  @motion = motion.solve(@valley, columns) catch NoBalance(_) { fail :no_balance }
  @columns = columns

  above_flotation = changes.above_flotation_ledger(opening, closing)
  Year {
    profile: @profile(),
    ice: changes.ice_ledger(opening, closing),
    above_flotation,
    sea_level: sea_level.by_cause(above_flotation, @cell_area),
    sea_level_so_far: sea_level.rise(
      closing.above_flotation - @first_stock.above_flotation,
      @cell_area,
    ),
    ice_lost_so_far: sea_level.rise(closing.ice - @first_stock.ice, @cell_area),
    off_end_units: changes.off_end.ice,
  }
}
