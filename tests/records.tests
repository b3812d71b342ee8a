// The records and analyses that several of the files in this folder test.

import random
import ../extremes { Analysis, Chance, Options, Reading, analyze, year }
import ../src/samples { hour, hourly, ideal_excesses, pareto_excess, seasonal, with_growth }

pub const ten_years = Options { record_length: year * 10 }

// Ten years of readings, ten days apart, that fall with no noise in them. `load` is given each
// one's rarity, which is how many readings there are for each that's as high.
pub fn ideal_record(load: fn(F64) -> F64) -> List<Reading> {
  List.filled_by(365, at => Reading { time: hour(240 * at), value: load(365.0 / (F64(at) + 0.5)) })
}

// These are all above 100, and their shape is 0.5.
pub fn heavy_record() -> List<Reading> { ideal_record(rarity => 80.0 + 20.0 * rarity.sqrt()) }

pub fn heavy_analysis() -> Analysis {
  analyze(heavy_record(), 72h, Options { thresholds: [110.0] })
}

// These vary by less than a year's fast growth.
pub fn flat_record() -> List<Reading> { ideal_record(rarity => 100.0 + 2.0 * rarity.ln()) }

pub fn flat_analysis() -> Analysis { analyze(flat_record(), 72h, Options { thresholds: [101.0] }) }

// These are exponential, and rounded to whole numbers.
pub fn rounded_record() -> List<Reading> { ideal_record(rarity => rarity.ln().round()) }

// A seasonal load that grew by 3% a year.
pub fn grown_record() -> List<Reading> { with_growth(seasonal(11, 3653), 0.03) }
pub fn grown_analysis() -> Analysis { analyze(grown_record(), 72h, Options { growth: 0.03 }) }

// Ten years of lone peaks with no noise in them.
pub fn ideal_decade(shape: F64, count: Size) -> Analysis {
  analyze(hourly(ideal_excesses(shape, count)), 0s, ten_years)
}

// So few peaks that their likelihood has two summits.
pub fn five_peaks() -> Analysis {
  values = [1.0, 2.0, 4.0, 6.0, 15.0]
  readings = List.filled_by(5, at => Reading { time: hour(2400 * at), value: values[at] })
  analyze(readings, 72h, Options { ..ten_years, thresholds: [0.0], min_episodes: 3 })
}

// A chance and its ends, as percentages.
pub fn percents(chance: Chance) -> List<Text> {
  [chance.value, chance.interval.low, chance.interval.high].map(
    share => (100.0 * share).to_fixed(2)
  )
}

// Ten years of peaks that arrive at random, 12 times a year on average.
pub fn random_decade(shape: F64, seed: u64) -> List<Reading> {
  var rng = random.new(seed), readings = List<Reading>()
  for at in 0..=10 * 1461 {
    if rng.chance(12.0 / 1461.0) {
      readings.push(Reading { time: hour(6 * at), value: pareto_excess(shape, 1.0 - rng.float()) })
    }
  }

  readings
}
