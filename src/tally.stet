// Accounts for every interleaving of the scripts: each is tried, ruled out or untried.
//
// An interleaving is ruled out once a trial has shown that it gives a step to a session that's
// blocked or has ended. A trial that ends with steps left over, as in a deadlock, counts as one of
// the interleavings that begin with it, and rules out the others.
import big { Nat }
import ./course { Move }

pub type Tally {
  sizes: List<Size>,  // The number of steps in each script.
  pub readonly total: Nat,
  pub readonly tried: Size = 0,
  pub readonly ruled_out: Nat,
}

pub fn Tally.new(take sizes: List<Size>) -> Tally {
  var total = nat(1), placed = 0
  for size in sizes {
    for step in 1..=size {
      placed += 1
      total = scale(total, placed, step)
    }
  }

  Tally { sizes, total, ruled_out: Nat.zero() }
}

// The first `planned` moves repeated an earlier trial's, which has accounted for their
// alternatives.
pub fn Tally.record(edit self, moves: [Move], planned: Size) {
  // `ways` counts the interleavings of the steps that are left.
  var left = copy @sizes, ways = @total
  for depth, move in moves {
    all_left = left.sum()
    if depth >= planned {
      not_ready = all_left - move.ready.sum(operator => left[operator])
      @ruled_out = @ruled_out.add(scale(ways, not_ready, all_left))
    }

    ways = scale(ways, left[move.operator], all_left)
    left[move.operator] -= 1
  }

  @ruled_out = @ruled_out.add(ways.checked_sub(nat(1)) else panic("there's a way to go on"))
  @tried += 1
}

pub fn Tally.untried(self) -> Nat {
  @total.checked_sub(@ruled_out.add(nat(@tried))) else panic("no interleaving is counted twice")
}

fn nat(count: Int) -> Nat { Nat.from_u64(u64(count)) }

// Every use of this divides exactly.
fn scale(count: Nat, numerator: Int, denominator: Int) -> Nat {
  (count.mul(nat(numerator)).div_rem(nat(denominator)) else panic("a step is left")).quotient
}

expect "{Tally.new([3, 4]).total}" == "35"
expect "{Tally.new([2, 2, 2]).untried()}" == "90"
expect "{Tally.new([50, 50]).total}" == "100891344545564193334812497256"
