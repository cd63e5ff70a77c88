// Accounts for every interleaving of the scripts: each is tried, ruled out or untried.
//
// An interleaving is ruled out once a trial has shown that it gives a step to a session that's
// blocked or has ended. A trial that ends with steps left over, as in a deadlock, counts as one of
// the interleavings that begin with it, and rules out the others.
import big { Nat }
import ./course { Move }
import ./interleavings { after_step, forks_at, forks_between, left_after, ways }

pub type Tally {
  pub readonly sizes: List<Size>,  // The number of steps in each script.
  pub readonly total: Nat,
  pub readonly tried: Size = 0,
  pub readonly ruled_out: Nat,
}
  claim @total.value() == ways(@sizes)

pub spec fn Tally.remainder(self) -> Int { @total.value() - @ruled_out.value() - @tried }

pub fn Tally.new(sizes: [Size]) -> Tally {
  claim result.sizes == sizes and result.tried == 0 and result.remainder() == ways(sizes)

  Tally { sizes, total: count_interleavings(sizes), ruled_out: Nat.zero() }
}

pub fn count_interleavings(sizes: [Size]) -> Nat {
  claim result.value() == ways(sizes)

  var total = nat(1), placed = List.filled(sizes.size, Size(0))
  for operator, size in sizes {
    invariant total.value() == ways(placed) and placed.size == sizes.size
    invariant every other, steps in placed {
      steps == if other < operator { sizes[other] } else { 0 }
    }

    for step in 0..size {
      invariant total.value() == ways(placed)
        and placed.size == sizes.size
        and placed[operator] == step

      placed[operator] += 1
      proof interleavings.share_of(placed, operator)
      total = scale(total, placed.sum(), step + 1)
    }
  }

  total
}

// The first `planned` moves repeated an earlier trial's, which has accounted for their
// alternatives.
pub fn Tally.record(edit self, moves: [Move], planned: Size) {
  proved require course.is_whole(moves) and course.fits(moves, @sizes) and planned <= moves.size
  claim @tried == old @tried + 1 and @sizes == old @sizes

  // Of the interleavings that begin as planned, those that fork from this trial are still untried.
  claim @remainder()
    == (old self).remainder()
      - ways(left_after(@sizes, moves, planned))
      + forks_between(@sizes, moves, planned, moves.size)

  // `orders` counts the interleavings of the steps that are left.
  var left = copy @sizes, orders = @total, ruled_out = Nat.zero()
  prove left == left_after(@sizes, moves, 0)
  for depth, move in moves {
    invariant left == left_after(@sizes, moves, depth) and orders.value() == ways(left)
    invariant ruled_out.value()
      == if depth <= planned {
        0
      } else {
        ways(left_after(@sizes, moves, planned))
          - forks_between(@sizes, moves, planned, depth)
          - ways(left)
      }

    if depth >= planned {
      proof interleavings.someone_goes_first(left)
      proof interleavings.split_at(@sizes, moves, depth, @sizes.size)
      ruled_out = ruled_out.add(count_overruns(orders, left, move.ready))
    }

    proof interleavings.share_of(left, move.operator)
    proof interleavings.one_more_step(@sizes, moves, depth)
    orders = scale(orders, left[move.operator], left.sum())
    left[move.operator] -= 1
  }

  unfinished = orders.checked_sub(nat(1)) else panic("there's a way to go on")
  @ruled_out = @ruled_out.add(ruled_out).add(unfinished)
  @tried += 1
}

// How many of the `orders` of the steps that are left begin with someone who isn't ready.
fn count_overruns(orders: Nat, left: [Size], ready: [Size]) -> Nat {
  proved require orders.value() == ways(left)
  claim result.value() == interleavings.overruns(left, ready, left.size)

  var not_ready = 0
  for operator, steps in left {
    invariant ways(left) * not_ready == interleavings.overruns(left, ready, operator) * left.sum()

    proof interleavings.share_of(left, operator)
    if not ready.has(operator) { not_ready += steps }
  }

  scale(orders, not_ready, left.sum())
}

pub fn Tally.untried(self) -> Nat {
  claim result.value() == @remainder()

  @total.checked_sub(@ruled_out.add(nat(@tried))) else panic("no interleaving is counted twice")
}

fn nat(count: Int) -> Nat { Nat.from_u64(u64(count)) }

// Every use of this divides exactly.
fn scale(count: Nat, numerator: Int, denominator: Int) -> Nat {
  claim denominator > 0 and result.value() == count.value() * numerator / denominator

  (count.mul(nat(numerator)).div_rem(nat(denominator)) else panic("a step is left")).quotient
}

expect "{Tally.new([3, 4]).total}" == "35"
expect "{Tally.new([2, 2, 2]).untried()}" == "90"
expect "{Tally.new([50, 50]).total}" == "100891344545564193334812497256"
