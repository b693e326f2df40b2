// A set of decades, as one bit for each. The search makes millions of these, so they own no memory.
import ./units { Decade, DecadeStart }

pub type DecadeSet { bits: i128 = 0 }

pub const no_decades = DecadeSet {}

pub fn DecadeSet.of(decades: [Decade]) -> DecadeSet {
  var set = no_decades
  for decade in decades { set = set.adding(decade) }
  set
}

// The decades in `from..to`.
pub fn DecadeSet.span(from: DecadeStart, to: DecadeStart) -> DecadeSet {
  DecadeSet { bits: bits_before[to] & ~bits_before[from] }
}

// Reading these is quicker than shifting an i128.
const bits_before: List<i128> = List.filled_by(101, start => (i128(1) << start) - 1)

fn bit(decade: Decade) -> i128 { bits_before[decade] + 1 }

fn DecadeSet.low(self) -> u64 { u64.wrap(@bits) }

fn DecadeSet.high(self) -> u64 { u64.wrap(@bits >> 64) }

pub fn DecadeSet.is_empty(self) -> Bool { @bits == 0 }

pub fn DecadeSet.size(self) -> Int { @low().count_ones() + @high().count_ones() }

pub fn DecadeSet.has(self, decade: Decade) -> Bool { (@bits & bit(decade)) != 0 }

pub fn DecadeSet.first(self) -> Decade? {
  if @low() != 0 { return @low().trailing_zeros() }
  if @high() != 0 { 64 + @high().trailing_zeros() } else { none }
}

pub fn DecadeSet.last(self) -> Decade? {
  if @high() != 0 { return 127 - @high().leading_zeros() }
  if @low() != 0 { 63 - @low().leading_zeros() } else { none }
}

pub fn DecadeSet.adding(self, decade: Decade) -> DecadeSet {
  DecadeSet { bits: @bits | bit(decade) }
}

pub fn DecadeSet.without(self, decade: Decade) -> DecadeSet {
  DecadeSet { bits: @bits & ~bit(decade) }
}

pub fn DecadeSet.before(self, start: DecadeStart) -> DecadeSet {
  DecadeSet { bits: @bits & bits_before[start] }
}

pub fn DecadeSet.union(self, other: DecadeSet) -> DecadeSet {
  DecadeSet { bits: @bits | other.bits }
}

pub fn DecadeSet.difference(self, other: DecadeSet) -> DecadeSet {
  DecadeSet { bits: @bits & ~other.bits }
}

// The same set, except that it has the other's decades wherever `within` has one.
pub fn DecadeSet.taking(self, other: DecadeSet, within: DecadeSet) -> DecadeSet {
  DecadeSet { bits: (@bits & ~within.bits) | (other.bits & within.bits) }
}

// For each of the others, the first later decade that's in this set and not among them.
pub fn DecadeSet.next_after_each(self, others: DecadeSet) -> DecadeSet {
  // The gaps in the set become runs of ones. Adding to a run carries into the decade that ends it.
  own = @difference(others).bits
  DecadeSet { bits: own & (~own + others.bits) }
}

// Gives the earliest decade first.
pub DecadeSet is Iterator {
  fn next(edit self) -> Decade? {
    decade = try @first()
    @bits &= @bits - 1
    decade
  }
}
