import ./periods { Frequency }
import ./series { Amount, Basis, Series }

// A small edition of construction output that starts with the year `from`.
pub fn edition(
  code: Str,
  from: Int,
  figures: List<Amount?>,
  frequency: Frequency = :annual,
  basis: Basis = :constant,
) -> Series {
  first = frequency.period(from)
  Series { code, subject: :construction, basis, frequency, introduced: from, first, figures }
}
