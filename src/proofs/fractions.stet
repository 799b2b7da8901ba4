// The lemmas of the proof that fractions are reduced and combined exactly.
part of fractions

// Returns a and b such that a * m + b * n divides both m and n.
spec fn bezout(m: Int, n: Int) -> (Int, Int) {
  require m > 0, n >= 0
  claim result.0 * m + result.1 * n > 0
  claim m % (result.0 * m + result.1 * n) == 0 and n % (result.0 * m + result.1 * n) == 0
  decreases n

  if n == 0 { return (1, 0) }
  (a, b) = bezout(n, m % n)
  common = a * n + b * (m % n)
  prove common == b * m + (a - m / n * b) * n
  prove m == (m / n * (n / common) + m % n / common) * common
  (b, a - m / n * b)
}

// If x is to y as m is to n, they're a whole multiple of its lowest terms.
pub proof fn is_multiple_of_lowest(m: Positive, n: Positive, x: Int, y: Int) {
  require x * n == y * m

  spec least_x = lowest_terms(m, n).0
  spec least_y = lowest_terms(m, n).1
  claim y % least_y == 0 and x == y / least_y * least_x

  spec divisor = m.gcd(n)
  spec (a, b) = bezout(m, n)
  spec times = divisor / (a * m + b * n)
  prove m == least_x * divisor and n == least_y * divisor
  prove a * times * m + b * times * n == divisor
  is_multiple(least_x, least_y, a * times, b * times, x, y)
}

// The same holds of any m and n that a and b show to have no common factor.
proof fn is_multiple(m: Positive, n: Positive, a: Int, b: Int, x: Int, y: Int) {
  require a * m + b * n == 1, x * n == y * m
  claim y % n == 0 and x == y / n * m
}

proof fn is_least_multiple(a: Positive, b: Positive, common: Positive) {
  require common % a == 0, common % b == 0
  claim a * lowest_terms(a, b).1 <= common

  is_multiple_of_lowest(a, b, common / b, common / a)
}

proof fn goes_over_equal(fraction: Fraction, numerator: Int, denominator: Int) {
  require numerator * fraction.denominator == fraction.numerator * denominator
  claim fraction.goes_over(denominator)
}
