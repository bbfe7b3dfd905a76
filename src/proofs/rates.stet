part of rates

spec fn is_across(queue: Queue, stage: Stage, near: Ratio, far: Ratio) -> Bool {
  (up, down) = if stage == queue.producer {
    (queue.produces, queue.consumes)
  } else {
    (queue.consumes, queue.produces)
  }

  far.relates(near.denominator.value() * down, near.numerator.value() * up)
}

// If `near` gives the runs at one end of a balanced queue, then `far` gives those at the other.
proof fn ratio_carries(
  queue: Queue,
  stage: Stage,
  runs: [Int],
  base: Int,
  near: Ratio,
  far: Ratio,
) {
  require balances(queue, runs), stage == queue.producer or stage == queue.consumer
  require near.relates(base, runs[stage]), is_across(queue, stage, near, far)
  claim far.relates(base, runs[queue.across_from(stage)])

  (up, down) = if stage == queue.producer {
    (queue.produces, queue.consumes)
  } else {
    (queue.consumes, queue.produces)
  }

  other = runs[queue.across_from(stage)]
  prove other * down == runs[stage] * up
  prove far.relates(base, other) by {
    scale = near.denominator.value() * down
    prove other * far.denominator.value() * scale == base * far.numerator.value() * scale
  }
}

proof fn ratio_is_unique(base: Int, runs: Int, a: Ratio, b: Ratio) {
  require base >= 1, a.relates(base, runs), b.relates(base, runs)
  claim b.relates(a.denominator.value(), a.numerator.value())
}
