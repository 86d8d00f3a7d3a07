// Splits eggs evenly among those who could have laid them, and rounds the shares to whole eggs.
//
// Shares are counted in a fraction of an egg that every pool's parts go into exactly. With sets of
// every size up to 43, that's already too fine for an Int.
import big { Integer }

// Some eggs, and how many equal parts of them each line of the record takes.
pub data Pool { eggs: Size, parts: List<Size> }

// Returns each line's eggs.
pub fn split(pools: [Pool], line_count: Size) -> List<Int> {
  one_egg = common_multiple(pools)
  var shares = List.filled(line_count, Integer.from_int(0))
  for pool in pools { add_parts(edit shares, pool, one_egg) }

  rounded(shares, one_egg, pools.sum(pool => pool.eggs))
}

fn common_multiple(pools: [Pool]) -> Integer {
  var multiple = Integer.from_int(1)
  for pool in pools {
    size = pool.parts.sum()
    if not divided(multiple, Integer.from_int(size)).remainder.is_zero() {
      multiple = multiple.mul_int(size)
    }
  }

  multiple
}

fn add_parts(edit shares: [Integer], pool: Pool, one_egg: Integer) {
  part = divided(one_egg, Integer.from_int(pool.parts.sum())).quotient.mul_int(pool.eggs)
  for line, count in pool.parts {
    if count > 0 { shares[line] = shares[line].add(part.mul_int(count)) }
  }
}

// Rounds each share down. The eggs left over go one each to the largest fractions, earliest first.
fn rounded(shares: [Integer], one_egg: Integer, total: Int) -> List<Int> {
  var eggs = List<Int>(), fractions = List<Integer>()
  for share in shares {
    division = divided(share, one_egg)
    eggs.push(division.quotient.to_int() else panic("a share is no more than the total"))
    fractions.push(division.remainder)
  }

  for _ in 0..total - eggs.sum() {
    line = first_largest(fractions)
    eggs[line] += 1
    fractions[line] = fractions[line].sub(one_egg)
  }

  eggs
}

fn first_largest(numbers: [Integer]) -> Size {
  var best: Size = 0
  for at, number in numbers {
    if number.compare(numbers[best]) > 0 { best = at }
  }

  best
}

fn divided(number: Integer, divisor: Integer) -> big.Division {
  number.div_rem_floor(divisor) else panic("every pool has a part")
}
