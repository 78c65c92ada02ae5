// Runs one glacier under four climates, to find what each part of the real one is to blame for.

import ../glacier { Glacier, Year }
import ./column { max_cells, max_height }
import ./input { Problem }
import ./ledger { total_above_flotation }
import ./profile { Profile }
import ./sea_level { is_rise }

// A study's runs 1 to 4. The last two take the rest of their climate from the usual one.
pub type Run = real | usual | real_melt | real_snowfall

// Why a study's year was refused. `run` is the first one whose own year was.
pub data RunProblem { run: Run, problem: Problem }

// Returns a sentence for the user.
export fn RunProblem.message(self) -> Text {
  run = match @run {
    :real => "run 1, with the real climate"
    :usual => "run 2, with the usual climate"
    :real_melt => "run 3, with the real melt and the usual snowfall"
    :real_snowfall => "run 4, with the real snowfall and the usual melt"
  }

  "in {run}, {@problem.message()}"
}

// A change in the ice above flotation since a study began.
pub data Effect {
  // A loss of ice is negative.
  units: Int,
  // The rise in sea level, so a loss of ice is positive.
  millimeters: F64,
}

// The real run's change, and the four parts that it's split into.
pub data Blame {
  // The usual run's change, which would have happened anyway.
  drift: Effect,
  // What the real melt alone adds to the drift.
  ocean: Effect,
  // What the real snowfall alone adds to the drift.
  snowfall: Effect,
  // The rest, which it takes the two together to cause.
  both: Effect,
  total: Effect,
}

// What happened in one year of a study.
pub data StudyYear {
  // Just what the glacier's own year would have been.
  real: Year,
  blame: Blame,
  // Whether ice left by the bed's end this year, in any of the four runs.
  has_ice_off_end: Bool,
}

// What would follow from a study's real glacier, if the usual climate returned.
pub data Outlook {
  // The glacier at the outlook's end.
  profile: Profile,
  // This counts from the study's start, and not from the outlook's.
  change: Effect,
  // Whether ice left by the bed's end in any of the outlook's own years.
  has_ice_off_end: Bool,
}

pub type Study {
  usual_snowfall: List<F64>,
  usual_melt: List<F64>,
  // The units of ice above flotation when the study began.
  opening: Int,
  real: Glacier,
  usual: Glacier,
  real_melt: Glacier,
  real_snowfall: Glacier,
  // Whether every year so far has had the usual amounts.
  had_usual_snowfall: ProofOnly<Bool> = proof_only(true),
  had_usual_melt: ProofOnly<Bool> = proof_only(true),
}
  claim 0 <= @opening <= max_cells * max_height
  claim if @had_usual_snowfall {
    identical(@real_snowfall, @usual) and identical(@real, @real_melt)
  }

  claim if @had_usual_melt {
    identical(@real_melt, @usual) and identical(@real, @real_snowfall)
  }

// Returns a run's change in the ice above flotation since the study began.
spec fn Study.change(self, run: Glacier) -> Int { total_above_flotation(run.columns) - @opening }

// Says that an effect is this many units, and the rise that they cause.
spec fn Study.is_effect(self, effect: Effect, units: Int) -> Bool {
  effect.units == units and is_rise(effect.millimeters, units, @real.cell_area)
}

spec fn Study.is_blame(self, blame: Blame) -> Bool {
  (real, usual) = (@change(@real), @change(@usual))
  (melted, snowed) = (@change(@real_melt), @change(@real_snowfall))
  @is_effect(blame.total, real)
    and @is_effect(blame.drift, usual)
    and @is_effect(blame.ocean, melted - usual)
    and @is_effect(blame.snowfall, snowed - usual)
    and @is_effect(blame.both, real - melted - snowed + usual)
}

spec fn Effect.is_zero(self) -> Bool { @units == 0 and @millimeters == 0.0 }

// Starts a study from a copy of the glacier as it stands. The usual climate is each cell's snowfall
// and ocean melt, in meters of ice a year.
export fn Study.new(start: Glacier, usual_snowfall: [F64], usual_melt: [F64]) -> Study
    fails Problem {
  // The usual climate is refused just when a year with it would be called bad.
  claim succeeds == input.is_valid_climate(usual_snowfall, usual_melt, start.columns.size)

  claim if succeeds {
    identical(result.usual_snowfall, usual_snowfall) and identical(result.usual_melt, usual_melt)
  }

  // All four runs begin as that glacier, with no change yet.
  claim if succeeds {
    identical(result.real, start)
      and identical(result.usual, start)
      and identical(result.real_melt, start)
      and identical(result.real_snowfall, start)
  }

  claim if succeeds { result.change(start) == 0 }
  claim if succeeds { result.had_usual_snowfall and result.had_usual_melt }

  _ = input.read_snowfall(usual_snowfall, start.columns.size)
  _ = input.read_ocean_melt(usual_melt, start.columns.size)
  Study {
    usual_snowfall,
    usual_melt,
    opening: ledger.take_stock(start.columns).above_flotation,
    real: start,
    usual: start,
    real_melt: start,
    real_snowfall: start,
  }
}

// Runs one year of all four runs, given the real climate as a glacier takes it.
export fn Study.advance(edit self, snowfall: [F64], ocean_melt: [F64]) -> StudyYear
    fails RunProblem {
  spec first = advanced(old @real, snowfall, ocean_melt)
  spec second = advanced(old @usual, old @usual_snowfall, old @usual_melt)
  spec third = advanced(old @real_melt, old @usual_snowfall, ocean_melt)
  spec fourth = advanced(old @real_snowfall, snowfall, old @usual_melt)

  // Each run goes just as a glacier would by itself, and the year is the real one's.
  claim if succeeds {
    identical(@real, first.glacier) and identical(result.real, first.year)
  }

  claim if succeeds { identical(@usual, second.glacier) }
  claim if succeeds { identical(@real_melt, third.glacier) }
  claim if succeeds { identical(@real_snowfall, fourth.glacier) }
  claim if succeeds {
    result.has_ice_off_end
      == (first.year.off_end_units < 0
        or second.year.off_end_units < 0
        or third.year.off_end_units < 0
        or fourth.year.off_end_units < 0)
  }

  claim if succeeds { @is_blame(result.blame) }

  // No ice goes unexplained, or is blamed twice.
  claim if succeeds {
    blame = result.blame
    blame.drift.units + blame.ocean.units + blame.snowfall.units + blame.both.units
      == result.real.above_flotation.closing - @opening
  }

  // Nothing is blamed on a part of the climate that has never changed.
  claim if succeeds {
    @had_usual_snowfall == (old @had_usual_snowfall and identical(snowfall, @usual_snowfall))
      and @had_usual_melt == (old @had_usual_melt and identical(ocean_melt, @usual_melt))
  }

  claim if succeeds and @had_usual_snowfall {
    result.blame.snowfall.is_zero() and result.blame.both.is_zero()
  }

  claim if succeeds and @had_usual_melt {
    result.blame.ocean.is_zero() and result.blame.both.is_zero()
  }

  // A year is refused only if a run's is. It names the first such run, and changes nothing.
  claim if fails refusal {
    match refusal.run {
      :real => first fails problem and problem == refusal.problem
      :usual => first succeeds and second fails problem and problem == refusal.problem
      :real_melt =>
        first succeeds and second succeeds and third fails problem and problem == refusal.problem
      :real_snowfall => first succeeds
        and second succeeds
        and third succeeds
        and fourth fails problem
        and problem == refusal.problem
    }
  }

  claim if fails { identical(self, old self) }

  // The start and the usual climate last from year to year.
  claim @opening == old @opening and identical(@real.cell_area, old @real.cell_area)
  claim identical(@usual_snowfall, old @usual_snowfall) and identical(@usual_melt, old @usual_melt)
  claim terminates

  // No run is moved on until all four years have been accepted.
  real = try_run(:real, @real, snowfall, ocean_melt)
  usual = try_run(:usual, @usual, @usual_snowfall, @usual_melt)
  real_melt = try_run(:real_melt, @real_melt, @usual_snowfall, ocean_melt)
  real_snowfall = try_run(:real_snowfall, @real_snowfall, snowfall, @usual_melt)

  has_ice_off_end = real.year.off_end_units != 0
    or usual.year.off_end_units != 0
    or real_melt.year.off_end_units != 0
    or real_snowfall.year.off_end_units != 0

  @had_usual_snowfall = proof_only(@had_usual_snowfall and identical(snowfall, @usual_snowfall))
  @had_usual_melt = proof_only(@had_usual_melt and identical(ocean_melt, @usual_melt))
  @real = real.glacier
  @usual = usual.glacier
  @real_melt = real_melt.glacier
  @real_snowfall = real_snowfall.glacier
  StudyYear { real: real.year, blame: @blame(), has_ice_off_end }
}

// A glacier after some years, and whether ice left by the bed's end in any of them.
spec data Future { glacier: Glacier, has_ice_off_end: Bool }

// Says what the real glacier would do in this many years of the usual climate, one after another.
spec fn Study.future(self, years: Int) -> Future fails Problem {
  decreases max(years, 0)

  if years <= 0 { return Future { glacier: @real, has_ice_off_end: false } }
  before = @future(years - 1)
  next = advanced(before.glacier, @usual_snowfall, @usual_melt)
  Future {
    glacier: next.glacier,
    has_ice_off_end: before.has_ice_off_end or next.year.off_end_units < 0,
  }
}

// Runs a copy of the real glacier for this many years of the usual climate.
export fn Study.outlook(self, years: Int) -> Outlook fails Problem {
  // An outlook is exactly what would happen. It only reads the study, so it can't change it.
  claim if succeeds { identical(result.profile, @future(years).glacier.profile()) }
  claim if succeeds { @is_effect(result.change, @change(@future(years).glacier)) }
  claim if succeeds { result.has_ice_off_end == @future(years).has_ice_off_end }

  // It's refused just if the number is negative, or one of its years would be.
  claim if years < 0 { fails :negative_years }
  claim if years >= 0 and fails problem {
    any n in 1..=years { @future(n) fails refusal and refusal == problem }
  }

  claim terminates

  if years < 0 { fail :negative_years }

  var future = @real, has_ice_off_end = false
  for done in 0..years {
    invariant identical(future, @future(done).glacier)
    invariant has_ice_off_end == @future(done).has_ice_off_end

    // This names the year for the claim about a refusal.
    prove if advanced(future, @usual_snowfall, @usual_melt) fails problem {
      @future(done + 1) fails refusal and refusal == problem
    }

    year = future.advance(@usual_snowfall, @usual_melt)
    if year.off_end_units != 0 { has_ice_off_end = true }
  }

  Outlook { profile: future.profile(), change: @effect(@change_in(future)), has_ice_off_end }
}

// A year, and the glacier at its end.
data Advanced { glacier: Glacier, year: Year }

fn advanced(start: Glacier, snowfall: [F64], ocean_melt: [F64]) -> Advanced fails Problem {
  var glacier = start
  year = glacier.advance(snowfall, ocean_melt)
  Advanced { glacier, year }
}

fn try_run(run: Run, start: Glacier, snowfall: [F64], ocean_melt: [F64]) -> Advanced
    fails RunProblem {
  advanced(start, snowfall, ocean_melt) catch problem { fail RunProblem { run, problem } }
}

fn Study.blame(self) -> Blame {
  claim @is_blame(result)
  claim every part in [result.ocean, result.snowfall, result.both] {
    if part.units == 0 { part.is_zero() }
  }

  total = @change_in(@real)
  drift = @change_in(@usual)
  ocean = @change_in(@real_melt) - drift
  snowfall = @change_in(@real_snowfall) - drift
  Blame {
    drift: @effect(drift),
    ocean: @effect(ocean),
    snowfall: @effect(snowfall),
    both: @effect(total - drift - ocean - snowfall),
    total: @effect(total),
  }
}

fn Study.change_in(self, run: Glacier) -> Int {
  ledger.take_stock(run.columns).above_flotation - @opening
}

fn Study.effect(self, units: Int) -> Effect {
  proved require sea_level.is_countable(units)

  claim @is_effect(result, units)
  claim if units == 0 { result.is_zero() }

  Effect { units, millimeters: sea_level.rise(units, @real.cell_area) }
}
