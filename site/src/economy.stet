// The made-up economy of Ardmark. Every edition in the catalog is an imperfect measure of it,
// which is why their overlaps nearly agree.
import random
import ./series { Subject }

pub const first_year = 1975
pub const last_year = 2025

// `level` is a month's output in 2020, in millions of crowns, and `growth` is per year. The other
// columns say how hard recessions, the lockdown and the seasons are felt.
table Sector    | level: F64 | growth: F64 | recessions: F64 | lockdown: F64 | seasons: F64 {
  construction  | 5200.0     | 0.019       | 1.9             | 0.12          | 0.025
  manufacturing | 14800.0    | 0.016       | 1.1             | 0.16          | 0.012
  retail        | 9600.0     | 0.022       | 0.5             | 0.14          | -0.02
  exports       | 11900.0    | 0.035       | 1.2             | 0.18          | -0.01
  tourism       | 2100.0     | 0.031       | 0.6             | 1.5           | 0.2
  farming       | 1500.0     | 0.008       | 0.3             | 0.0           | 0.09
}

// Each boom or slump has the year of its height, its size, and about how many years it lasts.
const swings: List<(F64, F64, F64)> = [
  (1982.0, -0.06, 1.6),
  (1989.3, 0.05, 1.5),
  (1993.0, -0.07, 1.7),
  (2000.5, 0.02, 1.2),
  (2007.4, 0.1, 1.7),
  (2009.7, -0.07, 1.0),
  (2012.7, -0.06, 2.2),
  (2018.8, 0.03, 1.6),
  (2024.0, -0.025, 1.0),
]

// Rises to 1 at `middle`, and falls away on both sides.
fn bump(year: F64, middle: F64, width: F64) -> F64 { (-((year - middle) / width).powi(2)).exp() }

// Prices in 2020 are about 1. Inflation is high at first, settles near 2%, and returns in 2022.
pub fn price_level(year: F64) -> F64 {
  early = 0.6 * (-(year - F64(first_year)) / 8.0).exp()
  late = 0.055 * (1.0 + ((year - 2022.4) * 1.3).tanh())
  (0.02 * (year - 2020.0) - early + late).exp()
}

// The middle of a month that's counted from January of the first year.
pub fn month_as_year(index: Int) -> F64 { F64(first_year) + (F64(index) + 0.5) / 12.0 }

// The true output of every month from the first year to the last, at the prices of 2020.
pub fn monthly_volumes(subject: Subject) -> List<F64> {
  sector = Sector.from_name(subject.name) else panic("every subject has a sector")
  var rng = random.new(Int(subject)), wander = 0.0
  List.filled_by((last_year - first_year + 1) * 12, index => {
    year = month_as_year(index)
    wander = 0.95 * wander + 0.006 * rng.normal()
    trend = sector.growth * (year - 2020.0)
    cycle =
      sector.recessions * swings.sum(((middle, size, width)) => size * bump(year, middle, width))
    lockdown = sector.lockdown * (bump(year, 2020.35, 0.15) + 0.5 * bump(year, 2020.9, 0.5))
    summer = sector.seasons * (360.0 * (year - 0.56)).floor_mod(360.0).to_radians().cos()
    sector.level * (trend + cycle + wander - lockdown + summer).exp()
  })
}
