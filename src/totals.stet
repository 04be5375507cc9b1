// Sums of money, with each currency's kept apart.
import ./currency { Currency }
import ./money { Thousandths }

// A currency keeps its entry even if its sum is zero.
pub type Totals { pub readonly sums: Map<Currency, Thousandths> }

pub fn Totals.new() -> Totals { Totals { sums: Map() } }

pub fn Totals.sum_in(self, currency: Currency) -> Thousandths { @sums.get(currency) else 0 }

pub fn Totals.add(edit self, currency: Currency, figure: Thousandths) {
  @sums.get_or_insert(currency, 0) += figure
}

pub fn Totals.minus(self, other: Totals) -> Totals {
  claim every currency: Currency {
    result.sum_in(currency) == @sum_in(currency) - other.sum_in(currency)
      and result.sums.has(currency) == (@sums.has(currency) or other.sums.has(currency))
  }

  var difference = self
  for currency, sum in other.sums { difference.add(currency, -sum) }
  difference
}
