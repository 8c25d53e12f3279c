// How much of the client's product a liquid has in it, as an exact fraction. The product is 1.

// Both parts of a fraction stay within this. Anything finer is refused, and never rounded.
pub const max_term = 1_000_000_000_000_000_000
pub type Term = Int where 1 <= it <= max_term

// It's always in lowest terms, so equal strengths have equal fields.
pub type Strength { pub readonly numerator: Term, pub readonly denominator: Term }
  where numerator <= denominator
  claim are_coprime(@numerator, @denominator)

spec fn are_coprime(a: Int, b: Int) -> Bool {
  every common: Int {
    if common > 1 { a % common != 0 or b % common != 0 }
  }
}

// So comparing two strengths with `==` never tells equal fractions apart.
pub proof fn differ_in_value(one: Strength, other: Strength) {
  require one != other
  claim one.numerator * other.denominator != other.numerator * one.denominator

  if one.numerator * other.denominator == other.numerator * one.denominator {
    euclid(one.numerator, one.denominator, other.denominator, one.denominator)
    euclid(other.numerator, other.denominator, one.denominator, other.denominator)
  }
}

pub const neat = Strength { numerator: 1, denominator: 1 }

pub fn Strength.new(numerator: Term, denominator: Term) -> Strength {
  require numerator <= denominator
  claim result.numerator * denominator == numerator * result.denominator
  claim result.denominator <= denominator

  (top, bottom) = cancel(numerator, denominator)
  Strength { numerator: top, denominator: bottom }
}

// Divides both numbers by their greatest common divisor.
fn cancel(a: Term, b: Term) -> (Term, Term) {
  claim result.0 * b == a * result.1
  claim result.0 <= a and result.1 <= b
  claim a % result.0 == 0 and b % result.1 == 0 and are_coprime(result.0, result.1)

  common = a.gcd(b)
  prove every more: Int {
    if more > 1 { (a / common) % more != 0 or (b / common) % more != 0 }
  } by {
    if more > 1 and (a / common) % more == 0 and (b / common) % more == 0 {
      divides(more * common, a, a / common / more)
    }
  }

  (a / common, b / common)
}

pub fn Strength.is_neat(self) -> Bool { @numerator == @denominator }

pub fn Strength.is_weaker_than(self, other: Strength) -> Bool {
  i128(@numerator) * other.denominator < i128(other.numerator) * @denominator
}

// Returns none if the product is too fine to keep.
pub fn Strength.times(self, factor: Strength) -> Strength? {
  claim if result is some(product) {
    product.numerator * @denominator * factor.denominator
      == @numerator * factor.numerator * product.denominator
  }

  claim if @denominator * factor.denominator <= max_term { result is not none }

  multiply(@numerator, @denominator, factor.numerator, factor.denominator)
}

// Returns the factor that dilutes `source` to this strength, or none if `source` is weaker, or the
// factor is too fine to keep.
pub fn Strength.over(self, source: Strength) -> Strength? {
  multiply(@numerator, @denominator, source.denominator, source.numerator)
}

// Multiplies a/b by c/d. Both are in lowest terms, so after canceling across, the product is too.
fn multiply(a: Term, b: Term, c: Term, d: Term) -> Strength? {
  proved require are_coprime(a, b) and are_coprime(c, d)
  claim if result is some(product) { product.numerator * b * d == a * c * product.denominator }
  claim if a <= b and c <= d and b * d <= max_term { result is not none }

  (a_left, d_left) = cancel(a, d)
  (c_left, b_left) = cancel(c, b)
  numerator = try Term.of(try a_left.checked_mul(c_left))
  denominator = try Term.of(try b_left.checked_mul(d_left))
  if numerator > denominator { return none }

  // No factor above the line shares anything with one below it, so nor do their products.
  proof {
    parts_are_coprime(a, b, a_left, b_left)
    parts_are_coprime(c, d, c_left, d_left)
    product_is_coprime(a_left, c_left, b_left)
    product_is_coprime(a_left, c_left, d_left)
    product_is_coprime(b_left, d_left, numerator)
  }

  Strength { numerator, denominator }
}

pub Strength is Equal

pub Strength is Shown {
  fn text(self) -> Text {
    if @is_neat() { "1" } else { "{@numerator}/{@denominator}" }
  }
}

pub Strength is FromText {
  misfit = `must be a fraction above 0 and at most 1, such as "1/250"`

  fn read(text: Str) -> Strength? {
    (top, bottom) = text.cut('/')
    numerator = try read_term(top)
    denominator = try read_term(bottom else "1")
    if numerator > denominator { return none }
    Strength(numerator, denominator)
  }
}

fn read_term(digits: Str) -> Term? { Term.of(try Int.of(try digits.to_u64())) }

// ## Lemmas about lowest terms

proof fn divides(divisor: Int, number: Int, times: Int) {
  require divisor > 0, number >= 0, number == divisor * times
  claim number % divisor == 0
}

// Euclid's lemma: what divides both a * c and b * c divides c, if a and b share no factor.
proof fn euclid(a: Int, b: Int, c: Int, divisor: Int) {
  require a >= 0, b >= 0, c >= 0, divisor > 0, are_coprime(a, b)
  require (a * c) % divisor == 0, (b * c) % divisor == 0
  claim c % divisor == 0
  decreases b

  if b != 0 { euclid(b, a % b, c, divisor) }
}

proof fn parts_are_coprime(a: Int, b: Int, of_a: Int, of_b: Int) {
  require a > 0, b > 0, of_a > 0, of_b > 0, a % of_a == 0, b % of_b == 0, are_coprime(a, b)
  claim are_coprime(of_a, of_b)
}

proof fn product_is_coprime(a: Int, b: Int, other: Int) {
  require a > 0, b > 0, other > 0, are_coprime(a, other), are_coprime(b, other)
  claim are_coprime(a * b, other)

  prove every common: Int {
    if common > 1 { (a * b) % common != 0 or other % common != 0 }
  } by {
    if common > 1 and (a * b) % common == 0 and other % common == 0 { euclid(a, other, b, common) }
  }
}
