// How much of the client's product a liquid has in it, as an exact fraction. The product is 1.

// Both parts of a fraction stay within this. Anything finer is refused, and never rounded.
pub const max_term = 1_000_000_000_000_000_000
pub type Term = Int where 1 <= it <= max_term

// It's always in lowest terms, so equal strengths have equal fields.
pub type Strength { pub readonly numerator: Term, pub readonly denominator: Term }
  where numerator <= denominator

pub const neat = Strength { numerator: 1, denominator: 1 }

pub fn Strength.new(numerator: Term, denominator: Term) -> Strength {
  require numerator <= denominator
  claim result.numerator * denominator == numerator * result.denominator
  claim result.denominator <= denominator

  (top, bottom) = cancel(numerator, denominator)
  Strength { numerator: top, denominator: bottom }
}

// Divides both numbers by their greatest common divisor.
fn cancel(a: Term, b: Term) -> (Term, Term) {
  claim result.0 * b == a * result.1
  claim result.0 <= a and result.1 <= b

  common = a.gcd(b)
  (a / common, b / common)
}

pub fn Strength.is_neat(self) -> Bool { @numerator == @denominator }

pub fn Strength.is_weaker_than(self, other: Strength) -> Bool {
  i128(@numerator) * other.denominator < i128(other.numerator) * @denominator
}

// Returns none if the product is too fine to keep.
pub fn Strength.times(self, factor: Strength) -> Strength? {
  claim if result is some(product) {
    product.numerator * @denominator * factor.denominator
      == @numerator * factor.numerator * product.denominator
  }

  claim if @denominator * factor.denominator <= max_term { result is not none }

  multiply(@numerator, @denominator, factor.numerator, factor.denominator)
}

// Returns the factor that dilutes `source` to this strength, or none if `source` is weaker, or the
// factor is too fine to keep.
pub fn Strength.over(self, source: Strength) -> Strength? {
  multiply(@numerator, @denominator, source.denominator, source.numerator)
}

// Multiplies a/b by c/d. Both are in lowest terms, so after canceling across, the product is too.
fn multiply(a: Term, b: Term, c: Term, d: Term) -> Strength? {
  claim if result is some(product) { product.numerator * b * d == a * c * product.denominator }
  claim if a <= b and c <= d and b * d <= max_term { result is not none }

  (a_left, d_left) = cancel(a, d)
  (c_left, b_left) = cancel(c, b)
  numerator = try Term.of(try a_left.checked_mul(c_left))
  denominator = try Term.of(try b_left.checked_mul(d_left))
  if numerator > denominator { return none }
  Strength { numerator, denominator }
}

pub Strength is Equal

pub Strength is Shown {
  fn text(self) -> Text {
    if @is_neat() { "1" } else { "{@numerator}/{@denominator}" }
  }
}

pub Strength is FromText {
  misfit = `must be a fraction above 0 and at most 1, such as "1/250"`

  fn read(text: Str) -> Strength? {
    (top, bottom) = text.cut('/')
    numerator = try read_term(top)
    denominator = try read_term(bottom else "1")
    if numerator > denominator { return none }
    Strength(numerator, denominator)
  }
}

fn read_term(digits: Str) -> Term? { Term.of(try Int.of(try digits.to_u64())) }
