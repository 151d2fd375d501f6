// A set of a trip's errands, which are known by their positions in its list.

// A set is one word, since the search keeps one for each state.
pub const max_errands = 64

pub type Errand = Int where 0 <= it < max_errands

pub type ErrandSet { bits: u64 }

pub ErrandSet is Equal
pub ErrandSet is Ordered

pub fn ErrandSet.empty() -> ErrandSet {
  claim every errand: Errand { not result.has(errand) }

  ErrandSet { bits: 0 }
}

// The errands `0..count`.
pub fn ErrandSet.first(count: Size) -> ErrandSet {
  require count <= max_errands
  claim every errand: Errand { result.has(errand) == (errand < count) }

  var set = ErrandSet.empty()
  for errand in 0..count { set = set.adding(errand) }
  set
}

pub fn ErrandSet.is_empty(self) -> Bool {
  claim result == every errand: Errand { not @has(errand) }

  @bits == 0
}

pub fn ErrandSet.count(self) -> Size {
  claim result <= max_errands and if @is_empty() { result == 0 }

  @bits.count_ones()
}

pub fn ErrandSet.has(self, errand: Errand) -> Bool { (@bits >> errand) & 1 == 1 }

pub fn ErrandSet.has_any(self, other: ErrandSet) -> Bool {
  claim result == any errand: Errand { @has(errand) and other.has(errand) }

  @bits & other.bits != 0
}

pub fn ErrandSet.has_all(self, other: ErrandSet) -> Bool {
  claim result == every errand: Errand { @has(errand) or not other.has(errand) }
  claim if result { other.rank() <= @rank() }

  other.bits & ~@bits == 0
}

pub fn ErrandSet.lowest(self) -> Errand? {
  claim if result is some(errand) { @has(errand) } else { @is_empty() }

  Errand.of(@bits.trailing_zeros())
}

pub fn ErrandSet.intersection(self, other: ErrandSet) -> ErrandSet {
  claim every errand: Errand { result.has(errand) == (@has(errand) and other.has(errand)) }

  ErrandSet { bits: @bits & other.bits }
}

pub fn ErrandSet.adding(self, errand: Errand) -> ErrandSet {
  claim every other: Errand { result.has(other) == (other == errand or @has(other)) }

  ErrandSet { bits: @bits | (u64(1) << errand) }
}

pub fn ErrandSet.without(self, errand: Errand) -> ErrandSet {
  claim every other: Errand { result.has(other) == (other != errand and @has(other)) }
  claim if @has(errand) { result.adding(errand) == self and result.rank() < @rank() }

  ErrandSet { bits: @bits & ~(u64(1) << errand) }
}

// The set before this one in the order of `<`.
internal fn ErrandSet.previous(self) -> ErrandSet {
  proved require not @is_empty()
  claim result.rank() == @rank() - 1

  ErrandSet { bits: @bits - 1 }
}

// A number that falls as errands are removed, for proofs by induction.
pub spec fn ErrandSet.rank(self) -> Int { Int(@bits) }

// Whether the set has only errands of a list of this size.
pub spec fn ErrandSet.is_within(self, count: Int) -> Bool {
  every errand: Errand {
    if @has(errand) { errand < count }
  }
}

pub proof fn same_errands(a: ErrandSet, b: ErrandSet) {
  require every errand: Errand { a.has(errand) == b.has(errand) }
  claim a == b
}

pub proof fn one_more(set: ErrandSet, errand: Errand) {
  require not set.has(errand)
  claim set.adding(errand).without(errand) == set and set.adding(errand).rank() > set.rank()
}
