// Where years and amounts go on a chart. Positions are percentages from its top left corner, so a
// chart can take any size without scaling its text.
import ../../share/terms { last_year, Money, Year }

// The chart runs from year 1 to `last`, and from `bottom` up to `top` dollars. That includes zero.
pub type Scale { pub readonly last: Year, step: Int, bottom: Int, top: Int }

const fewest_years = 15
const most_steps = 5  // There may be one more if the chart goes below zero.

// How many years a chart needs in order to show `year`.
pub fn span_for(year: Year) -> Year { max(fewest_years, min(last_year, year.ceil_div(5) * 5)) }

pub fn Scale.new(last: Year, lowest: Money, highest: Money) -> Scale {
  require last > 1

  (low, high) = (min(0, lowest.to_int(:floor)), max(1, highest.to_int(:ceiling)))
  step = round_number_from((high - low).ceil_div(most_steps))
  Scale { last, step, bottom: low.floor_div(step) * step, top: high.ceil_div(step) * step }
}

pub fn Scale.goes_below_zero(self) -> Bool { @bottom < 0 }

// The first of 1, 2, 5, 10, 20, 50 and so on that's at least `least`.
fn round_number_from(least: Int) -> Int {
  var power = 1
  while 5 * power < least { power *= 10 }
  if power >= least { power } else if 2 * power >= least { 2 * power } else { 5 * power }
}

pub fn Scale.x(self, year: Int) -> F64 { F64(year - 1) * 100.0 / F64(@last - 1) }

pub fn Scale.y(self, amount: Money) -> F64 {
  100.0 - (F64(amount) - F64(@bottom)) * 100.0 / F64(@top - @bottom)
}

// The year that's nearest to a point, which is `fraction` of the way across.
pub fn Scale.year_at(self, fraction: F64) -> Year {
  (1.0 + fraction * F64(@last - 1)).round().to_int_clamped(1, @last)
}

pub fn Scale.dollar_ticks(self) -> List<Int> {
  List.filled_by((@top - @bottom) / @step + 1, i => @bottom + i * @step)
}

pub fn Scale.year_ticks(self) -> List<Int> { List.filled_by(@last / 5 + 1, i => max(1, 5 * i)) }

// Moves labels apart until each is `gap` from the next. Each goes halfway between where those above
// would push it and where those below would, so a crowd stays centered on its lines.
pub fn spread(tops: [F64], gap: F64) -> List<F64> {
  var order = List.filled_by(tops.size, i => i)
  order.sort_with((a, b) => tops[a] < tops[b])

  var lowered: List<F64> = tops, raised: List<F64> = tops
  for rank in 1..order.size {
    lowered[order[rank]] = max(lowered[order[rank]], lowered[order[rank - 1]] + gap)
  }

  for rank in reverse 1..order.size {
    raised[order[rank - 1]] = min(raised[order[rank - 1]], raised[order[rank]] - gap)
  }

  List.filled_by(tops.size, i => (lowered[i] + raised[i]) / 2.0)
}

expect span_for(1) == 15 and span_for(16) == 20 and span_for(40) == 40
expect Scale(15, 0, 402_000).dollar_ticks() == [0, 100_000, 200_000, 300_000, 400_000, 500_000]
expect Scale(15, 0, 0).dollar_ticks() == [0, 1]
expect Scale(15, 0, 0).year_at(0.5) == 8 and Scale(15, 0, 0).year_at(1.2) == 15
expect Scale(15, -250_000, 90_000).dollar_ticks() == [-300_000, -200_000, -100_000, 0, 100_000]
expect Scale(15, -250_000, 90_000).y(0) == 25.0 and Scale(15, -250_000, 90_000).y(-300_000) == 100.0
expect Scale(15, -0.01, 300).goes_below_zero() and not Scale(15, 0, 300).goes_below_zero()
expect Scale(15, -900, -800).dollar_ticks() == [-1_000, -800, -600, -400, -200, 0, 200]
expect spread([50.0, 20.0, 48.0], 8.0) == [53.0, 20.0, 45.0]
expect spread([50.0, 50.0, 50.0], 8.0) == [42.0, 50.0, 58.0]
