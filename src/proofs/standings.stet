part of standings

proof fn is_above(low: Int, high: Int, merit: Root) {
  require low <= max(high, 0), merit.is_valid()
  claim if value_at(high).is_at_most(merit) { value_at(low).is_at_most(merit) }

  floats.grows_with_steps(min(low, high), high)
  roots.order_of_ratios(value_at(low), value_at(high))
  roots.is_transitive(value_at(low), value_at(high), merit)
}

// Whether these are the given keys in order, each with its number in the bits of the mask.
spec fn are_numbered(keys: [u64], given: [u64], mask: u64) -> Bool {
  (every j in 0..keys.size {
    every i in 0..j { keys[i] <= keys[j] }
  })
    and every key in keys {
      (key & mask) < given.size and -Int(mask) <= key - given[key & mask] <= mask
    }
}

// Whether no candidate from `at` on outranks one that's before it.
spec fn is_parted_at(order: [u64], at: Int, entrants: Entrants, criteria: Criteria) -> Bool {
  every i in 0..min(at, order.size) {
    every j in max(at, 0)..order.size {
      not entrants.standing(order[j], criteria).outranks(entrants.standing(order[i], criteria))
    }
  }
}

// Rounded merits on either side of a gap are too far apart to be in the wrong order.
proof fn gap_parts(
  given: [u64],
  keys: [u64],
  mask: u64,
  gap: Int,
  order: [u64],
  at: Int,
  entrants: Entrants,
  criteria: Criteria,
) {
  require are_near(given, entrants, criteria), are_numbered(keys, given, mask)
  require order.size == keys.size, every i in 0..keys.size { order[i] == (keys[i] & mask) }
  require gap >= 2 * allowed_error(criteria) + 2 * mask, has_gap_at(keys, at, gap)
  claim is_parted_at(order, at, entrants, criteria)

  prove every i in 0..min(at, order.size) {
    every j in max(at, 0)..order.size {
      not entrants.standing(order[j], criteria).outranks(entrants.standing(order[i], criteria))
    }
  } by {
    far_keys_decide(
      given[order[i]],
      entrants.standing(order[i], criteria).merit,
      given[order[j]],
      entrants.standing(order[j], criteria).merit,
      allowed_error(criteria),
    )
  }
}

proof fn far_keys_decide(low: u64, better: Root, high: u64, worse: Root, error: Int) {
  require better.is_valid(), worse.is_valid(), error >= 0, high - low > 2 * error
  require is_near(low, better, error), is_near(high, worse, error)
  claim worse.is_below(better) and worse.is_at_most(better)

  (most, least) = (value_at(~high + error), value_at(~low - error))
  floats.grows_with_steps(~high + error, ~low - error)
  roots.order_of_ratios(least, most)
  prove floats.grains_at(~high + error) * floats.grains_in_one()
    < floats.grains_at(~low - error) * floats.grains_in_one()
  roots.is_transitive(worse, most, least)
  roots.is_transitive(worse, least, better)
}

// Whether `after` is `before`, with the numbers of a run replaced by the same ones in another
// order.
spec fn is_shuffled(before: [u64], after: [u64], run: Run, numbers: [u64]) -> Bool {
  run.from <= run.to <= before.size
    and after.size == before.size
    and numbers.size == run.to - run.from
    and (every i in 0..after.size {
      after[i] == if run.from <= i < run.to { numbers[i - run.from] } else { before[i] }
    })
    and (every number in numbers { before[run.from..run.to].has(number) })
    and every number in before[run.from..run.to] { numbers.has(number) }
}

proof fn keeps_each(before: [u64], after: [u64], run: Run, numbers: [u64]) {
  require is_shuffled(before, after, run, numbers), has_each_once(before)
  claim has_each_once(after)
}

// A candidate with a gap on each side is already in its place.
proof fn ranks_up_to(
  order: [u64],
  rough: [u64],
  done: Int,
  end: Int,
  entrants: Entrants,
  criteria: Criteria,
) {
  require done >= 0, order.size == rough.size, every i in done..order.size { order[i] == rough[i] }
  require is_ranked(order, done, entrants, criteria)
  require every at in done..=end { is_parted_at(rough, at, entrants, criteria) }
  claim is_ranked(order, end, entrants, criteria)

  prove every i in done..min(end, order.size) { is_parted_at(rough, i + 1, entrants, criteria) }
}

proof fn ranks_run(
  before: [u64],
  after: [u64],
  rough: [u64],
  run: Run,
  numbers: [u64],
  entrants: Entrants,
  criteria: Criteria,
) {
  require is_shuffled(before, after, run, numbers), before.size == rough.size
  require every i in run.from..before.size { before[i] == rough[i] }
  require is_ranked(before, run.from, entrants, criteria)
  require is_ranked(numbers, numbers.size, entrants, criteria)
  require is_parted_at(rough, run.to, entrants, criteria)
  claim is_ranked(after, run.to, entrants, criteria)
}

// If one candidate outranks another, any third is behind the first or ahead of the second.
proof fn ranks_weakly(a: Standing, b: Standing, c: Standing) {
  require a.merit.is_valid(), b.merit.is_valid(), c.merit.is_valid()
  claim if a.outranks(c) { a.outranks(b) or b.outranks(c) }

  roots.is_transitive(a.merit, b.merit, c.merit)
}
