// Lemmas about sums over ranges of indexes.

pub proof fn by_index<T: Exact>(xs: [T], f: fn(T) -> Int, at: fn(Int) -> Int) {
  require every index, x in xs { at(index) == f(x) }
  claim xs.sum(f) == range_list(0, xs.size).sum(at)
  decreases xs.size

  if xs.size > 0 { by_index(xs[..xs.size - 1], f, at) }
}

// A sum over some of the indexes is one over all of them, with zeros for the others.
pub proof fn over_subset(subset: [Size], count: Int, f: fn(Size) -> Int, all: fn(Int) -> Int) {
  require count >= 0
  require every at, index in subset {
    index < count and all(index) == f(index) and every earlier in 0..at { subset[earlier] < index }
  }

  require every index in 0..count {
    all(index) == 0 or any each in subset { each == index }
  }

  claim subset.sum(f) == range_list(0, count).sum(all)
  decreases count

  if count > 0 {
    if subset.size > 0 and subset[subset.size - 1] == count - 1 {
      over_subset(subset[..subset.size - 1], count - 1, f, all)
    } else {
      over_subset(subset, count - 1, f, all)
    }
  }
}

pub proof fn ends_in_zeros(used: Int, count: Int, f: fn(Int) -> Int) {
  require 0 <= used <= count, every index in used..count { f(index) == 0 }
  claim range_list(0, count).sum(f) == range_list(0, used).sum(f)
  decreases count

  if count > used { ends_in_zeros(used, count - 1, f) }
}

pub proof fn has_one_term(count: Int, at: Int, f: fn(Int) -> Int) {
  require every index in 0..count { index == at or f(index) == 0 }
  claim range_list(0, count).sum(f) == if 0 <= at < count { f(at) } else { 0 }
  decreases max(count, 0)

  if count > 0 { has_one_term(count - 1, at, f) }
}

pub proof fn term_is_within_sum(count: Int, at: Int, f: fn(Int) -> Int) {
  require 0 <= at < count, every index in 0..count { f(index) >= 0 }
  claim f(at) <= range_list(0, count).sum(f)

  sum_without(range_list(0, count), at, f)
}

// Terms can be added up group by group. One whose key is negative is in no group.
pub proof fn by_group(
  count: Int,
  key: fn(Int) -> Int,
  term: fn(Int) -> Int,
  group_sum: fn(Int) -> Int,
) {
  require every index in 0..count { key(index) < count and (key(index) >= 0 or term(index) == 0) }
  require every group in 0..count {
    group_sum(group)
      == range_list(0, count).sum(index => if key(index) == group { term(index) } else { 0 })
  }

  claim range_list(0, count).sum(group_sum) == range_list(0, count).sum(term)

  all = range_list(0, count)
  prove every index in 0..count {
    term(index) == all.sum(group => if key(index) == group { term(index) } else { 0 })
  } by {
    has_one_term(count, key(index), group => if key(index) == group { term(index) } else { 0 })
  }

  sum_by_rows_or_columns(
    all,
    all,
    (group, index) => if key(index) == group { term(index) } else { 0 },
    group_sum,
    term,
  )
}

pub proof fn product_grows(a: Int, b: Int, large_a: Int, large_b: Int) {
  require 0 <= a <= large_a, 0 <= b <= large_b
  claim 0 <= a * b <= large_a * large_b
}

pub proof fn pairwise<A: Exact, B: Exact>(a: [A], b: [B], f: fn(A) -> Int, g: fn(B) -> Int) {
  require a.size == b.size, every index, each in a { f(each) <= g(b[index]) }
  claim a.sum(f) <= b.sum(g)
  decreases a.size

  if a.size > 0 { pairwise(a[..a.size - 1], b[..b.size - 1], f, g) }
}

// Returns the index that's at `index` once `a` and `b` have changed places.
pub spec fn swapped(index: Int, a: Int, b: Int) -> Int {
  if index == a { b } else if index == b { a } else { index }
}

pub proof fn ignores_swap(count: Int, a: Int, b: Int, f: fn(Int) -> Int, g: fn(Int) -> Int) {
  require 0 <= a < count,
    0 <= b < count,
    every index in 0..count { g(index) == f(swapped(index, a, b)) }
  claim range_list(0, count).sum(g) == range_list(0, count).sum(f)

  sum_differs_at(range_list(0, count), a, f, index => if index == a { f(b) } else { f(index) })
  sum_differs_at(range_list(0, count), b, index => if index == a { f(b) } else { f(index) }, g)
}

pub proof fn of_multiples(count: Int, step: Int, f: fn(Int) -> Int) {
  require step > 0, every index in 0..count { f(index) % step == 0 }
  claim range_list(0, count).sum(f) % step == 0
  decreases max(count, 0)

  if count > 0 { of_multiples(count - 1, step, f) }
}

pub proof fn both_fit(count: Int, f: fn(Int) -> Int, g: fn(Int) -> Int, limit: fn(Int) -> Int) {
  require every index in 0..count { f(index) + g(index) <= limit(index) }
  claim range_list(0, count).sum(f) + range_list(0, count).sum(g) <= range_list(0, count).sum(limit)
  decreases max(count, 0)

  if count > 0 { both_fit(count - 1, f, g, limit) }
}

// Spans that don't overlap add up to no more than the point that they've all ended by.
pub proof fn spans_fit(count: Int, end: Int, start: fn(Int) -> Int, length: fn(Int) -> Int) {
  require end >= 0, every a in 0..count { length(a) == 0 or (length(a) > 0 and start(a) >= 0) }
  require every a in 0..count {
    every b in 0..count {
      a == b
        or length(a) == 0
        or length(b) == 0
        or start(a) + length(a) <= start(b)
        or start(b) + length(b) <= start(a)
    }
  }

  claim range_list(0, count).sum(a => if start(a) + length(a) <= end { length(a) } else { 0 })
    <= end
  decreases end

  all = range_list(0, count)
  if all.first_where(a => length(a) > 0 and start(a) + length(a) == end) is some(last) {
    earlier = start(last)
    spans_fit(count, earlier, start, length)
  } else if end > 0 {
    spans_fit(count, end - 1, start, length)
  }
}
