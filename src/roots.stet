// Roots of fractions, and their order, for claims to use. A squared merit is one, and so is any
// fraction that it's compared with. None of this runs.
import big

// (above / below)^(1 / degree)
pub spec data Root { above: Int, below: Int, degree: Int }

pub spec fn ratio(above: Int, below: Int) -> Root { Root { above, below, degree: 1 } }

pub spec fn Root.is_valid(self) -> Bool { @above >= 0 and @below > 0 and @degree >= 1 }

// Both sides are raised to both degrees, and their denominators are multiplied out.
pub spec fn Root.is_at_most(self, other: Root) -> Bool {
  opaque

  @above.power(other.degree) * other.below.power(@degree)
    <= other.above.power(@degree) * @below.power(other.degree)
}

pub spec fn Root.is_below(self, other: Root) -> Bool { not other.is_at_most(self) }

pub proof fn order_of_ratios(a: Root, b: Root) {
  require a.degree == 1, b.degree == 1
  claim a.is_at_most(b) == (a.above * b.below <= b.above * a.below)
}

pub proof fn order_in_one_degree(a: Root, b: Root) {
  require a.is_valid(), b.is_valid(), a.degree == b.degree
  claim a.is_at_most(b) == (a.above * b.below <= b.above * a.below)
  claim b.is_at_most(a) == (b.above * a.below <= a.above * b.below)

  power_of_product(a.above, b.below, a.degree)
  power_of_product(b.above, a.below, a.degree)
  power_keeps_order(a.above * b.below, b.above * a.below, a.degree)
  power_keeps_order(b.above * a.below, a.above * b.below, a.degree)
}

pub proof fn order_with_ratio(above: Int, below: Int, root: Root) {
  spec (left, right) =
    (above.power(root.degree) * root.below, root.above * below.power(root.degree))
  claim ratio(above, below).is_at_most(root) == (left <= right)
  claim root.is_at_most(ratio(above, below)) == (right <= left)
}

pub proof fn is_transitive(a: Root, b: Root, c: Root) {
  require a.is_valid(), b.is_valid(), c.is_valid()
  claim if a.is_at_most(b) and b.is_at_most(c) { a.is_at_most(c) }
  claim if a.is_below(b) and b.is_at_most(c) { a.is_below(c) }
  claim if a.is_at_most(b) and b.is_below(c) { a.is_below(c) }

  chain(a, b, c)
}

proof fn chain(a: Root, b: Root, c: Root) {
  require a.is_valid(), b.is_valid(), c.is_valid()
  claim if a.is_at_most(b) and b.is_at_most(c) { a.is_at_most(c) }

  (s, t, u) = (a.degree, b.degree, c.degree)
  raised(a, b, u)
  raised(b, c, s)
  raised(a, c, t)
}

// Raising two roots to a further power keeps their order.
proof fn raised(a: Root, b: Root, n: Int) {
  require a.is_valid(), b.is_valid(), n >= 1
  claim a.is_at_most(b)
    == (a.above.power(b.degree * n) * b.below.power(a.degree * n)
      <= b.above.power(a.degree * n) * a.below.power(b.degree * n))

  (s, t) = (a.degree, b.degree)
  power_of_powers(a.above, t, b.below, s, n)
  power_of_powers(b.above, s, a.below, t, n)
  power_keeps_order(a.above.power(t) * b.below.power(s), b.above.power(s) * a.below.power(t), n)
}

proof fn power_of_powers(x: Int, i: Int, y: Int, j: Int, n: Int) {
  require x >= 0, y >= 0, i >= 0, j >= 0, n >= 0
  claim (x.power(i) * y.power(j)).power(n) == x.power(i * n) * y.power(j * n)
  claim x.power(i) * y.power(j) >= 0

  power_of_product(x.power(i), y.power(j), n)
  power_of_power(x, i, n)
}

pub proof fn power_keeps_order(x: Int, y: Int, n: Int) {
  require x >= 0, y >= 0, n >= 1
  claim (x <= y) == (x.power(n) <= y.power(n))
}

pub proof fn fractions_chain(a: Int, b: Int, c: Int, d: Int, e: Int, f: Int) {
  require b > 0, d > 0, f > 0, a * d <= c * b, c * f <= e * d
  claim a * f <= e * b
}

// The claims of big's functions have a power of their own.
pub proof fn same_power(base: Int, n: Int) {
  require n >= 0
  claim big.power(base, n) == base.power(n)
}
