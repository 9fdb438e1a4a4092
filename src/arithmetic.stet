// The machine's arithmetic. Every value is a 64-bit float, and a comparison gives 1 or 0.

pub type Unary = negate | invert | truth | abs | floor | ceil | sqrt | exp | ln | sin | cos

pub type Binary =
  | add
  | subtract
  | multiply
  | divide
  | remainder
  | min
  | max
  | pow
  | less
  | at_most
  | greater
  | at_least
  | equal
  | unequal

pub inline fn Unary.apply(self, x: F64) -> F64 {
  match self {
    :negate => -x
    :invert => flag(x == 0.0)
    :truth => flag(x != 0.0)
    :abs => x.abs()
    :floor => x.floor()
    :ceil => x.ceil()
    :sqrt => x.sqrt()
    :exp => x.exp()
    :ln => x.ln()
    :sin => x.sin_full_range()
    :cos => x.cos_full_range()
  }
}

pub inline fn Binary.apply(self, x: F64, y: F64) -> F64 {
  match self {
    :add => x + y
    :subtract => x - y
    :multiply => x * y
    :divide => x / y
    :remainder => x.floor_mod(y)
    :min => min(x, y)
    :max => max(x, y)
    :pow => x.pow(y)
    :less => flag(x < y)
    :at_most => flag(x <= y)
    :greater => flag(x > y)
    :at_least => flag(x >= y)
    :equal => flag(x == y)
    :unequal => flag(x != y)
  }
}

fn flag(is_true: Bool) -> F64 {
  if is_true { 1.0 } else { 0.0 }
}

// Beyond this, a float can't count in ones.
pub const max_whole = 1 << 53

// Returns none for a fraction, and for a number that's too large to count with.
pub inline fn whole(x: F64) -> Int? {
  number = try x.to_int(-max_whole, max_whole)
  if F64(number) == x { number } else { none }
}

// Unlike `whole`, this takes a finite number of any size.
pub inline fn is_whole(x: F64) -> Bool { x.is_finite() and x.floor() == x }

// Adding this to a small whole number leaves that number in the low bits of the sum.
const index_bias = F64(1 << 52)

// Returns x if it's a whole number in `0..extent`. Every access needs this, and it takes two
// branches where a checked conversion takes six.
pub inline fn index_below(x: F64, extent: u32) -> u32? {
  biased = x + index_bias
  index = biased.bits() -% index_bias.bits()
  if index < extent and biased - index_bias == x { u32(index) } else { none }
}

test "the quick index agrees with a checked conversion" (other: F64, near: i32, extent: u32) {
  edge = each(0.0, -0.0, F64(near), F64(extent), F64(extent) - 1.0, -index_bias, F64.nan(), other)
  x = each(edge, edge + 0.5, edge.nextafter(F64.infinity()), edge.nextafter(-F64.infinity()))
  expect index_below(x, extent)
    == if whole(x) is some(n) and 0 <= n < extent { u32(n) } else { none }
}

expect whole(-3.0) == -3
expect whole(each(0.5, 1e300, F64.nan())) is none
expect Binary.remainder.apply(-1.0, 5.0) == 4.0
