// The catalog. editions.csv describes each edition, and its figures are made up from that.
import csv
import random
import ./economy
import ./periods { Frequency, Period, Span, Year }
import ./series { Amount, Series, Subject }

data Description {
  code: Text,
  subject: Subject,
  frequency: Frequency,
  // It's blank for current prices.
  price_year: Int?,
  introduced: Year,
  first: Text,
  last: Text,
  // The periods that were never published, with spaces between them.
  missing: Text,
  // The share of true output that it starts out measuring.
  coverage: F64,
  // How fast that share changes, in percent a year.
  drift: F64,
  // A figure's typical error, in percent.
  noise: F64,
  title: Text,
  publisher: Text,
  definition: Text,
}

Description is csv.Csv

const descriptions_text: Str = embed "editions.csv"

pub const catalog: List<Frozen<Series>> = make_catalog()

fn make_catalog() -> List<Frozen<Series>> {
  descriptions = csv.decode<Description>(descriptions_text, ',') catch e {
    panic("editions.csv can't be read: {e}")
  }

  descriptions.map(description => Frozen.of(description.series()))
}

fn Description.series(self) -> Series {
  Series {
    code: @code,
    subject: @subject,
    basis: if @price_year is none { :current } else { :constant },
    frequency: @frequency,
    introduced: @introduced,
    first: @period(@first),
    figures: @figures(),
    title: @title,
    publisher: @publisher,
    unit: "million crowns at {@price_year.map(year => "{year}") else "current"} prices",
    definition: @definition,
  }
}

fn Description.period(self, code: Str) -> Period {
  @frequency.read(code) else panic("{@code} names a period that can't be read: {code}")
}

fn Description.figures(self) -> List<Amount?> {
  volumes = economy.monthly_volumes(@subject)
  (first, last) = (@period(@first), @period(@last))
  gaps = @missing.words().list().map(code => @period(code))

  // The seed comes from the code, so that adding an edition changes no other's figures.
  var rng = random.new(@code.bytes.be32(3) else 0)
  List.filled_by(last - first + 1, index => {
    if gaps.has(first + index) { return none }
    age = F64(index) / F64(@frequency.per_year)
    share = @coverage * ((@drift * age + @noise * rng.normal()) / 100.0).exp()
    Amount.of((share * @true_value(first + index, volumes)).round().to_int_clamped())
  })
}

// What a perfect survey would have found for a period, at this edition's prices.
fn Description.true_value(self, period: Period, volumes: [F64]) -> F64 {
  months = Span.single(period).convert(@frequency, :monthly)
  var total = 0.0
  for month in months.first..=months.last {
    index = month - economy.first_year * 12
    priced_at = @price_year.map(year => F64(year) + 0.5) else economy.month_as_year(index)
    total += volumes[index] * economy.price_level(priced_at)
  }

  total
}
