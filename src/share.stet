// How much of a zone an overlap takes, which tells a sliver from a real mistake.
import ./fraction { Fraction }
import ./whole { Whole }

pub type Share = sliver | tenths_of_percent(Int) | nearly_all | all

// `shared` is part of the area `total`.
pub fn Share.of(shared: Fraction, total: Whole) -> Share {
  spec part = shared.numerator.value()
  spec whole = shared.denominator.value() * total.value()
  claim (result is :all) == (part == whole)
  claim (result is :sliver) == (1000 * part < whole)
  claim (result is :nearly_all) == (999 * whole < 1000 * part < 1000 * whole)

  // A figure is the nearest, with halves up, and is never 0.0% or 100.0%.
  claim if result is :tenths_of_percent(tenths) {
    (2 * tenths - 1) * whole <= 2000 * part < (2 * tenths + 1) * whole and 1 <= tenths <= 999
  }

  all = shared.denominator.times(total)
  if not Whole.small(0).is_below(shared.numerator) or all.is_below(shared.numerator) {
    panic("shared ground has some area, and no more than its zone has")
  }

  proof shared.numerator.equals_by_value(all)
  if shared.numerator == all { return :all }
  thousandfold = shared.numerator.times(:small(1000))
  if thousandfold.is_below(all) { return :sliver }
  if all.times(:small(999)).is_below(thousandfold) { return :nearly_all }
  :small(tenths) = Fraction(thousandfold, all).rounded(:half_up) else panic("it's under 1,000")
  :tenths_of_percent(tenths)
}

pub fn Share.words(self) -> Text {
  match self {
    :sliver => "under 0.1%"
    :tenths_of_percent(tenths) => "{tenths / 10}.{tenths % 10}%"
    :nearly_all => "over 99.9%"
    :all => "all"
  }
}
