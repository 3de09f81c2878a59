// The lemmas that show that softening and easing keep a title near to what's wanted.
part of turning

// Each rotation is as near to the wanted one as a step from the one before allows.
spec fn chases(rotations: [Int], wanted: [Int], step: Int) -> Bool {
  rotations.size == wanted.size and every i in 0..wanted.size {
    last = if i == 0 { wanted[0] } else { rotations[i - 1] }
    rotations[i] == max(last - step, min(wanted[i], last + step))
  }
}

// A chase can't be left behind by something that's no faster than it is.
proof fn chasing_stays_near(
  rotations: [Int],
  wanted: [Int],
  step: Int,
  at: Int,
  rotation: Int,
  pace: Int,
  done: Int,
) {
  require chases(rotations, wanted, step) and is_within_reach(wanted, at, rotation, pace)
  require 0 <= pace <= step and 0 <= done <= wanted.size
  claim every i in 0..done { (rotations[i] - rotation).abs() <= pace * (i - at).abs() }

  if done > 0 {
    chasing_stays_near(rotations, wanted, step, at, rotation, pace, done - 1)
  }
}

// Nor can a chase that runs from the end.
proof fn chasing_back_stays_near(rotations: [Int], wanted: [Int], step: Int, at: Int, pace: Int) {
  require chases(rotations, wanted.reversed(), step) and 0 <= pace <= step
  require 0 <= at < wanted.size and is_within_reach(wanted, at, wanted[at], pace)
  claim is_within_reach(rotations.reversed(), at, wanted[at], pace)

  last = wanted.size - 1
  chasing_stays_near(rotations, wanted.reversed(), step, last - at, wanted[at], pace, wanted.size)
}

proof fn sum_is_near(rotations: [Int], rotation: Int, gap: Int) {
  require every it in rotations { (it - rotation).abs() <= gap }
  claim (rotations.sum() - rotation * rotations.size).abs() <= gap * rotations.size

  if rotations.size > 0 { sum_is_near(rotations[1..], rotation, gap) }
}

proof fn average_stays_near(rotations: [Int], at: Int, rotation: Int, pace: Int, reach: Int) {
  require 0 <= at < rotations.size and pace >= 0 and reach >= 0
  require is_within_reach(rotations, at, rotation, pace)
  claim (average(rotations, at, reach) - rotation).abs() <= pace * margin(rotations.size, at, reach)

  side = margin(rotations.size, at, reach)
  sum_is_near(rotations[at - side..at + side + 1], rotation, pace * side)
}

proof fn steps_add_up(rotations: [Int], step: Int, from: Int, to: Int) {
  require is_gradual(rotations, step) and 0 <= from <= to < rotations.size
  claim (rotations[to] - rotations[from]).abs() <= step * (to - from)

  if from < to { steps_add_up(rotations, step, from, to - 1) }
}

// A run's average is within half the run's steps of the rotation just after it.
proof fn sum_trails(rotations: [Int], step: Int, from: Int, to: Int) {
  require is_gradual(rotations, step) and 0 <= from <= to < rotations.size

  spec count = to - from
  claim 2 * (rotations[from..to].sum() - count * rotations[to]).abs() <= step * count * (count + 1)

  decreases to - from

  if from < to {
    sum_trails(rotations, step, from + 1, to)
    steps_add_up(rotations, step, from, to)
  }
}

// The same goes for the rotation just before it.
proof fn sum_leads(rotations: [Int], step: Int, from: Int, to: Int) {
  require is_gradual(rotations, step) and 0 < from <= to <= rotations.size

  spec count = to - from
  claim 2 * (rotations[from..to].sum() - count * rotations[from - 1]).abs()
    <= step * count * (count + 1)

  if from < to {
    sum_leads(rotations, step, from, to - 1)
    steps_add_up(rotations, step, from - 1, to - 1)
  }
}

// Rounding down keeps two fractions within a whole step of each other.
proof fn quotients_are_near(a: Int, m: Int, b: Int, n: Int, step: Int) {
  require m > 0 and n > 0 and (a * n - b * m).abs() <= step * m * n
  claim (a.floor_div(m) - b.floor_div(n)).abs() <= step

  quotient_is_no_further(a, m, b, n, step)
  quotient_is_no_further(b, n, a, m, step)
}

proof fn quotient_is_no_further(a: Int, m: Int, b: Int, n: Int, step: Int) {
  require m > 0 and n > 0 and a * n - b * m <= step * m * n
  claim a.floor_div(m) - b.floor_div(n) <= step

  (p, q) = (a.floor_div(m), b.floor_div(n))
  prove p * m <= a and b < (q + 1) * n
}

// So the chase at the end of `ease` changes nothing, if the rotations were already gradual.
proof fn averages_are_gradual(rotations: [Int], frame: Int, step: Int, reach: Int) {
  require is_gradual(rotations, step) and 1 <= frame < rotations.size and reach >= 0
  claim (average(rotations, frame, reach) - average(rotations, frame - 1, reach)).abs() <= step

  (before, now) = (margin(rotations.size, frame - 1, reach), margin(rotations.size, frame, reach))
  (old_start, old_end) = (frame - 1 - before, frame + before)
  (start, end) = (frame - now, frame + now + 1)
  (old_sum, sum) = (rotations[old_start..old_end].sum(), rotations[start..end].sum())
  if now > before {
    // Near the start, the window takes in two more frames.
    prove sum == old_sum + rotations[old_end] + rotations[old_end + 1]
    sum_trails(rotations, step, old_start, old_end)
    two_more_move_little(old_sum, 2 * before + 1, rotations[old_end], rotations[old_end + 1], step)
  } else if now < before {
    // Near the end, it lets two go.
    prove old_sum == sum + rotations[start - 1] + rotations[start - 2]
    sum_leads(rotations, step, start, end)
    two_more_move_little(sum, 2 * now + 1, rotations[start - 1], rotations[start - 2], step)
  } else {
    // In between, it swaps its first frame for the next one.
    prove sum == old_sum + rotations[old_end] - rotations[old_start]
    steps_add_up(rotations, step, old_start, old_end)
    sliding_moves_little(sum, old_sum, 2 * now + 1, step)
  }
}

proof fn two_more_move_little(sum: Int, count: Int, near: Int, far: Int, step: Int) {
  require count > 0 and (far - near).abs() <= step
  require 2 * (sum - count * near).abs() <= step * count * (count + 1)
  claim ((sum + near + far).floor_div(count + 2) - sum.floor_div(count)).abs() <= step

  quotients_are_near(sum + near + far, count + 2, sum, count, step)
}

proof fn sliding_moves_little(sum: Int, old_sum: Int, count: Int, step: Int) {
  require count > 0 and (sum - old_sum).abs() <= step * count
  claim (sum.floor_div(count) - old_sum.floor_div(count)).abs() <= step
}
