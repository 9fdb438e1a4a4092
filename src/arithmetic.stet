// The machine's arithmetic. Every value is a 64-bit float, and a comparison gives 1 or 0.

pub type Unary = negate | invert | truth | abs | floor | ceil | sqrt | exp | ln | sin | cos

pub type Binary =
  | add
  | subtract
  | multiply
  | divide
  | remainder
  | min
  | max
  | pow
  | less
  | at_most
  | greater
  | at_least
  | equal
  | unequal

pub inline fn Unary.apply(self, x: F64) -> F64 {
  match self {
    :negate => -x
    :invert => flag(x == 0.0)
    :truth => flag(x != 0.0)
    :abs => x.abs()
    :floor => x.floor()
    :ceil => x.ceil()
    :sqrt => x.sqrt()
    :exp => x.exp()
    :ln => x.ln()
    :sin => x.sin_full_range()
    :cos => x.cos_full_range()
  }
}

pub inline fn Binary.apply(self, x: F64, y: F64) -> F64 {
  match self {
    :add => x + y
    :subtract => x - y
    :multiply => x * y
    :divide => x / y
    :remainder => x.floor_mod(y)
    :min => min(x, y)
    :max => max(x, y)
    :pow => x.pow(y)
    :less => flag(x < y)
    :at_most => flag(x <= y)
    :greater => flag(x > y)
    :at_least => flag(x >= y)
    :equal => flag(x == y)
    :unequal => flag(x != y)
  }
}

fn flag(is_true: Bool) -> F64 {
  if is_true { 1.0 } else { 0.0 }
}

// Beyond this, a float can't count in ones.
const max_whole = 1 << 53

// Returns none for a fraction, and for a number that's too large to count with.
pub inline fn whole(x: F64) -> Int? {
  number = try x.to_int(-max_whole, max_whole)
  if F64(number) == x { number } else { none }
}

expect whole(-3.0) == -3
expect whole(each(0.5, 1e300, F64.nan())) is none
expect Binary.remainder.apply(-1.0, 5.0) == 4.0
