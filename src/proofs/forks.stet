// Why walking along many branches at once finds the fork of every two of them.

part of forks

pub spec fn are_at_start(cursors: [Cursor], branches: [Branch]) -> Bool {
  cursors.size == branches.size and every i, cursor in cursors {
    cursor.index == i and cursor.branch == branches[i] and cursor.rest == whole(branches[i])
  }
}

pub spec fn are_distinct(cursors: [Cursor]) -> Bool {
  every i in 0..cursors.size {
    every j in 0..i { cursors[j].index < cursors[i].index }
  }
}

// What the checker decides: every two of the branches are told apart where they fork.
pub spec fn pass_fork_check(cursors: [Cursor]) -> Bool {
  every a in cursors {
    every b in cursors { a.index == b.index or fork_is_settled(a.rest, b.rest) }
  }
}

// What the parser needs for `begin_alike_once_checked`. It's as `pass_fork_check`, but doesn't
// count on the indexes to differ.
pub spec fn can_be_compared_quickly(cursors: [Cursor]) -> Bool {
  every a in cursors {
    every b in cursors { a.rest == b.rest or fork_is_settled(a.rest, b.rest) }
  }
}

pub spec fn some_continues(cursors: [Cursor], c: Char) -> Bool {
  any a in cursors {
    any b in cursors { a.index != b.index and fork_continues(a.rest, b.rest, c) }
  }
}

// ## Steps

pub spec fn both_take(a: Rest, b: Rest, step: Step) -> Bool {
  match step {
    :literal(size) => {
      0 < size <= min(a.text.size, b.text.size)
        and a.text.is_boundary(size)
        and b.text.is_boundary(size)
        and a.text.bytes[..size] == b.text.bytes[..size]
    }
    :field => a.text.size == 0 and share_next(a, b)
  }
}

pub spec fn all_take(cursors: [Cursor], step: Step) -> Bool {
  every cursor in cursors { both_take(cursors[0].rest, cursor.rest, step) }
}

pub spec fn past_step(rest: Rest, step: Step) -> Rest {
  if step is :literal(size) and rest.text.is_boundary(size) {
    normalised(Rest { ..rest, text: rest.text[size..] })
  } else {
    past_next(rest)
  }
}

pub spec fn are_past(now: [Cursor], before: [Cursor], step: Step) -> Bool {
  now.size == before.size and every i in 0..now.size {
    now[i].index == before[i].index
      and now[i].branch == before[i].branch
      and now[i].rest == past_step(before[i].rest, step)
  }
}

// Whether the two lists are of the same branches, and every two of those fork at the same place.
pub spec fn fork_alike(now: [Cursor], before: [Cursor]) -> Bool {
  now.size == before.size and every i in 0..now.size {
    now[i].index == before[i].index and every j in 0..now.size {
      at_fork(now[i].rest, now[j].rest) == at_fork(before[i].rest, before[j].rest)
    }
  }
}

// A step over several characters is the same as a step over each of them.
pub proof fn step_begins_with_a_character(a: Rest, b: Rest, size: Size) {
  require both_take(a, b, :literal(size))

  spec width = utf8_width(a.text[0])

  claim share_next(a, b) and width == utf8_width(b.text[0]) and 0 < width <= size
  claim if width == size {
    past_next(a) == past_step(a, :literal(size)) and past_next(b) == past_step(b, :literal(size))
  } else {
    both_take(past_next(a), past_next(b), :literal(size - width))
      and past_step(past_next(a), :literal(size - width)) == past_step(a, :literal(size))
      and past_step(past_next(b), :literal(size - width)) == past_step(b, :literal(size))
  }
}

proof fn step_keeps_fork(a: Rest, b: Rest, step: Step) {
  require both_take(a, b, step)

  decreases if step is :literal(size) { size } else { 0 }

  claim at_fork(past_step(a, step), past_step(b, step)) == at_fork(a, b)

  :literal(size) = step else return
  step_begins_with_a_character(a, b, size)
  width = utf8_width(a.text[0])
  if width < size {
    step_keeps_fork(past_next(a), past_next(b), :literal(size - width))
  }
}

pub proof fn step_keeps_forks(now: [Cursor], before: [Cursor], step: Step) {
  require all_take(before, step), are_past(now, before, step)

  claim fork_alike(now, before)

  prove every i in 0..now.size {
    every j in 0..now.size {
      at_fork(now[i].rest, now[j].rest) == at_fork(before[i].rest, before[j].rest)
    }
  } by {
    step_keeps_fork(before[i].rest, before[j].rest, step)
  }
}

pub proof fn alike_forks_agree(now: [Cursor], before: [Cursor]) {
  require fork_alike(now, before)

  claim pass_fork_check(now) == pass_fork_check(before)
  claim every c: Char { some_continues(now, c) == some_continues(before, c) }
}

// ## Ways

spec fn cursors_fork(cursors: [Cursor]) -> Bool {
  cursors.size >= 2 and any cursor in cursors { not share_next(cursors[0].rest, cursor.rest) }
}

// Whether each branch of one list forks right here from each of the other.
spec fn part_here(way: [Cursor], others: [Cursor]) -> Bool {
  every a in way {
    every b in others { a.index != b.index and not share_next(a.rest, b.rest) }
  }
}

spec fn are_groups(ways: [List<Cursor>], cursors: [Cursor]) -> Bool {
  (every cursor in cursors {
    any way in ways { way.has(cursor) }
  })
    and (every way in ways {
      every cursor in way { cursors.has(cursor) }
    })
    and every i in 0..ways.size {
      every j in 0..ways.size { i == j or part_here(ways[i], ways[j]) }
    }
}

pub spec fn way_may_end(way: [Cursor]) -> Bool {
  any cursor in way { may_end(cursor.rest) }
}

pub spec fn way_may_start(way: [Cursor], c: Char) -> Bool {
  any cursor in way { rest_may_start(cursor.rest, c) }
}

pub spec fn ways_start_apart(ways: [List<Cursor>]) -> Bool {
  every i in 0..ways.size {
    every j in 0..i {
      every c: Char {
        not (way_may_start(ways[i], c) and way_may_start(ways[j], c))
      }
    }
  }
}

pub spec fn ways_end_apart(ways: [List<Cursor>]) -> Bool {
  every i in 0..ways.size {
    every j in 0..i { not (way_may_end(ways[i]) and way_may_end(ways[j])) }
  }
}

pub spec fn ways_differ(ways: [List<Cursor>]) -> Bool {
  ways_start_apart(ways) and ways_end_apart(ways)
}

pub spec fn ways_continue(ways: [List<Cursor>], c: Char) -> Bool {
  any i in 0..ways.size {
    any j in 0..ways.size {
      i != j and way_may_end(ways[i]) and way_may_start(ways[j], c)
    }
  }
}

// Two branches either go the same way, or fork here.
proof fn groups_cover_forks(cursors: [Cursor], ways: [List<Cursor>]) {
  require are_groups(ways, cursors)

  claim pass_fork_check(cursors)
    == (ways_differ(ways) and every way in ways { pass_fork_check(way) })
  claim every c: Char {
    some_continues(cursors, c)
      == (ways_continue(ways, c) or any way in ways { some_continues(way, c) })
  }
}
