// Splits eggs evenly among those who could have laid them, and rounds the shares to whole eggs.
//
// Shares are counted in a fraction of an egg that every pool's parts go into exactly. With sets of
// every size up to 43, that's already too fine for an Int.
import big { Integer }

// Some eggs, and how many equal parts of them each line of the record takes.
pub data Pool { eggs: Size, parts: List<Size> }

// A line's share, counted in a fraction of an egg of which `one_egg` make a whole one.
spec fn exact_share(pools: [Pool], line: Int, one_egg: Int) -> Int {
  pools.sum(pool => one_egg / pool.parts.sum() * pool.eggs * (pool.parts.get(line) else 0))
}

spec fn goes_into(pool: Pool, one_egg: Int) -> Bool {
  pool.parts.sum() > 0 and one_egg % pool.parts.sum() == 0
}

// The eggs that no other line has a part of.
pub spec fn own_eggs(pool: Pool, line: Int) -> Int {
  if (pool.parts.get(line) else 0) == pool.parts.sum() { pool.eggs } else { 0 }
}

pub spec fn possible_eggs(pool: Pool, line: Int) -> Int {
  if (pool.parts.get(line) else 0) > 0 { pool.eggs } else { 0 }
}

spec fn total_of(numbers: [Integer]) -> Int { numbers.sum(number => number.value()) }

// Returns each line's eggs.
pub fn split(pools: [Pool], line_count: Size) -> List<Int> {
  require every pool in pools { pool.parts.size == line_count }
  claim result.size == line_count and result.sum() == pools.sum(pool => pool.eggs)

  // Each is less than an egg from its exact share.
  spec whole = common_multiple(pools).value()
  claim every line in 0..line_count {
    -whole < exact_share(pools, line, whole) - result[line] * whole < whole
  }

  // The harm: rounding never takes an egg that's hers alone, or gives her one that can't be hers.
  claim every line in 0..line_count {
    pools.sum(pool => own_eggs(pool, line))
      <= result[line]
      <= pools.sum(pool => possible_eggs(pool, line))
  }

  one_egg = common_multiple(pools)
  var shares = List.filled(line_count, Integer.from_int(0))
  for at, pool in pools {
    invariant shares.size == line_count
    invariant total_of(shares) == pools[..at].sum(each => each.eggs) * whole
    invariant every line in 0..line_count {
      shares[line].value() == exact_share(pools[..at], line, whole)
    }

    add_parts(edit shares, pool, one_egg)
  }

  prove every line in 0..line_count {
    pools.sum(pool => own_eggs(pool, line)) * whole
      <= exact_share(pools, line, whole)
      <= pools.sum(pool => possible_eggs(pool, line)) * whole
  } by {
    share_is_bounded(pools, line, whole)
  }

  rounded(shares, one_egg, pools.sum(pool => pool.eggs))
}

fn common_multiple(pools: [Pool]) -> Integer {
  claim result.value() > 0 and every pool in pools { goes_into(pool, result.value()) }

  var multiple = Integer.from_int(1)
  for at, pool in pools {
    invariant multiple.value() > 0
      and every each in pools[..at] { goes_into(each, multiple.value()) }

    size = pool.parts.sum()
    if not divided(multiple, Integer.from_int(size)).remainder.is_zero() {
      multiple = multiple.mul_int(size)
    }
  }

  multiple
}

fn add_parts(edit shares: [Integer], pool: Pool, one_egg: Integer) {
  proved require shares.size == pool.parts.size and goes_into(pool, one_egg.value())
  spec each_part = one_egg.value() / pool.parts.sum() * pool.eggs
  claim every line in 0..shares.size {
    shares[line].value() == (old shares)[line].value() + each_part * pool.parts[line]
  }

  claim total_of(shares) == total_of(old shares) + pool.eggs * one_egg.value()

  part = divided(one_egg, Integer.from_int(pool.parts.sum())).quotient.mul_int(pool.eggs)
  prove part.value() == each_part
  prove each_part * pool.parts.sum() == pool.eggs * one_egg.value()
  for line, count in pool.parts {
    invariant total_of(shares) == total_of(old shares) + each_part * pool.parts[..line].sum()
    invariant every at in 0..shares.size {
      shares[at].value()
        == (old shares)[at].value() + if at < line { each_part * pool.parts[at] } else { 0 }
    }

    prove each_part * pool.parts[..line + 1].sum()
      == each_part * pool.parts[..line].sum() + each_part * count
    if count > 0 { shares[line] = shares[line].add(part.mul_int(count)) }
  }
}

// Rounds each share down. The eggs left over go one each to the largest fractions, earliest first.
fn rounded(shares: [Integer], one_egg: Integer, total: Int) -> List<Int> {
  spec whole = one_egg.value()
  proved require whole > 0 and total_of(shares) == total * whole
  claim result.size == shares.size and result.sum() == total
  claim every line in 0..shares.size {
    -whole < shares[line].value() - result[line] * whole < whole
  }

  var eggs = List<Int>(), fractions = List<Integer>()
  for at, share in shares {
    invariant eggs.sum() * whole + total_of(fractions) == total_of(shares[..at])
    invariant every line in 0..at {
      eggs[line] * whole + fractions[line].value() == shares[line].value()
        and 0 <= fractions[line].value() < whole
    }

    division = divided(share, one_egg)
    eggs.push(division.quotient.to_int() else panic("a share is no more than the total"))
    fractions.push(division.remainder)
  }

  left_over = total - eggs.sum()
  for given in 0..left_over {
    invariant eggs.size == shares.size and fractions.size == shares.size
    invariant eggs.sum() == total - left_over + given
    invariant total_of(fractions) == (left_over - given) * whole
    invariant every at in 0..shares.size {
      eggs[at] * whole + fractions[at].value() == shares[at].value()
        and -whole < fractions[at].value() < whole
    }

    line = first_largest(fractions)
    eggs[line] += 1
    fractions[line] = fractions[line].sub(one_egg)
  }

  eggs
}

fn first_largest(numbers: [Integer]) -> Size {
  claim numbers.is_empty() or result < numbers.size
  claim every at, number in numbers {
    number.value() < numbers[result].value()
      or number.value() == numbers[result].value() and at >= result
  }

  var best: Size = 0
  for at, number in numbers {
    if number.compare(numbers[best]) > 0 { best = at }
  }

  best
}

fn divided(number: Integer, divisor: Integer) -> big.Division {
  number.div_rem_floor(divisor) else panic("every pool has a part")
}

proof fn share_is_bounded(pools: [Pool], line: Int, one_egg: Int) {
  require one_egg > 0 and every pool in pools { goes_into(pool, one_egg) }
  claim pools.sum(pool => own_eggs(pool, line)) * one_egg <= exact_share(pools, line, one_egg)
  claim exact_share(pools, line, one_egg) <= pools.sum(pool => possible_eggs(pool, line)) * one_egg

  pool = pools.last() else return
  share_is_bounded(pools[..pools.size - 1], line, one_egg)
  part = one_egg / pool.parts.sum() * pool.eggs
  prove part >= 0 and part * pool.parts.sum() == pool.eggs * one_egg
  mul_monotonic(pool.parts.get(line) else 0, pool.parts.sum(), part)
}
