// Exact probabilities, and how people write and read them.
import big { Nat }

// `ways` out of `total` equally likely ways. The fraction needn't be in its lowest terms, so use
// `compare` and not `==`.
pub data Chance { ways: Nat, total: Nat } where not total.is_zero(), ways.compare(total) <= 0

pub fn Chance.of(ways: u64, total: u64) -> Chance {
  Chance { ways: Nat.from_u64(ways), total: Nat.from_u64(total) }
}

// Reads a percentage such as 12.5%, or a fraction such as 1/3. Returns none for anything else, and
// for more than one.
pub fn Chance.read(text: Str) -> Chance? {
  (ways, total) = try read_fraction(text)
  if total.is_zero() or ways.compare(total) > 0 { return none }
  Chance { ways, total }
}

fn read_fraction(text: Str) -> (Nat, Nat)? {
  if text.strip_suffix("%") is some(percent) {
    (whole, after_point) = percent.cut('.')
    if whole.is_empty() or after_point == "" { return none }
    decimals = after_point else ""
    return (try read_digits(whole + decimals), Nat.from_u64(10).pow(decimals.size + 2))
  }

  (above, below) = text.cut('/')
  (try read_digits(above), try read_digits(try below))
}

fn read_digits(text: Str) -> Nat? { Nat.parse_decimal(text, text.size) }

pub spec fn is_less_likely(a: Chance, b: Chance) -> Bool {
  a.ways.value() * b.total.value() < b.ways.value() * a.total.value()
}

// Returns -1, 0 or 1 as this chance is less than, equal to or more than the other.
pub fn Chance.compare(self, other: Chance) -> Int {
  claim (result < 0) == is_less_likely(self, other)
  claim (result > 0) == is_less_likely(other, self)

  @ways.mul(other.total).compare(other.ways.mul(@total))
}

// How much more this chance is than one that's no greater.
pub fn Chance.minus(self, smaller: Chance) -> Chance {
  require @compare(smaller) >= 0
  claim result.total.value() == @total.value() * smaller.total.value()
  claim result.ways.value()
    == @ways.value() * smaller.total.value() - smaller.ways.value() * @total.value()

  ways =
    @ways.mul(smaller.total).checked_sub(smaller.ways.mul(@total)) else panic("it's no greater")
  Chance { ways, total: @total.mul(smaller.total) }
}

// A chance as a person is shown it. `about` holds hundredths of a percent.
type Rounded = impossible | nearly_impossible | about(Int) | nearly_certain | certain

fn Chance.rounded(self) -> Rounded {
  claim (result is :impossible) == (@ways.value() == 0)
  claim (result is :certain) == (@ways.value() == @total.value())

  // An exact half goes up.
  claim if result is :about(hundredths) {
    0 < hundredths < 10_000
      and (2 * hundredths - 1) * @total.value() <= 20_000 * @ways.value()
      and 20_000 * @ways.value() < (2 * hundredths + 1) * @total.value()
  }

  claim if result is :nearly_impossible { 20_000 * @ways.value() < @total.value() }
  claim if result is :nearly_certain { 20_000 * @ways.value() >= 19_999 * @total.value() }

  if @ways.is_zero() { return :impossible }
  if @ways.compare(@total) == 0 { return :certain }

  scaled = @ways.mul(Nat.from_u64(10_000)).to_integer()
  nearest = scaled.div_rounded(@total.to_integer(), :half_up) else panic("the total isn't zero")
  hundredths = nearest.to_int() else panic("a chance is at most one")
  match hundredths {
    0 => :nearly_impossible
    10_000 => :nearly_certain
    else => :about(hundredths)
  }
}

// The chance to two decimal places. 0% and 100% are kept for what's impossible and certain.
pub fn Chance.percent(self) -> Text {
  match @rounded() {
    :impossible => "0%"
    :nearly_impossible => "<0.01%"
    :about(hundredths) => "{hundredths / 100}.{(hundredths % 100).zero_pad(2)}%"
    :nearly_certain => ">99.99%"
    :certain => "100%"
  }
}

pub fn Chance.fraction(self) -> Text { fraction_text(@ways, @total) }

// Writes a fraction in its lowest terms, or as a whole number if it is one.
pub fn fraction_text(above: Nat, below: Nat) -> Text {
  common = above.gcd(below)
  numerator = divide_exactly(above, common)
  if common == below { "{numerator}" } else { "{numerator}/{divide_exactly(below, common)}" }
}

pub fn divide_exactly(multiple: Nat, factor: Nat) -> Nat {
  claim result.value() * factor.value() == multiple.value()
  claim (result.value() > 0) == (multiple.value() > 0)
  claim factor.value() > 0 and result.value() == multiple.value() / factor.value()

  division = multiple.div_rem(factor) else panic("a factor isn't zero")
  if not division.remainder.is_zero() { panic("a factor leaves no remainder") }
  division.quotient
}
