// Which characters a part can start with, and which the parser would take as more of it.
// The answers count on no body being empty, which the checker makes sure of.

import ./chars
import ./forks { Cursor }
import ./parts { Branch, Part, Repeated, Rest }
import ./soundness {
  may_be_empty, may_continue, may_start, may_start_later_item, part_may_be_empty, part_may_continue,
  part_may_start,
}

pub fn can_be_empty(parts: [Part]) -> Bool {
  claim result == may_be_empty(parts)

  parts.all(part => part_can_be_empty(part))
}

pub fn part_can_be_empty(part: Part) -> Bool {
  claim result == part_may_be_empty(part)

  match part {
    :literal(text) => text.is_empty()
    :field(field) => field.can_be_empty()
    :optional(_) => true
    :repeated(repetition) => repetition.min == 0
    :alternatives(_) => false
  }
}

// Whether some text of these parts starts with `c`. The parser asks this at every option, so it
// doesn't build the list that `starts` does.
pub fn can_start(parts: [Part], c: Char) -> Bool {
  claim result == may_start(parts, c)

  for part in parts {
    if part_can_start(part, c) { return true }
    if not part_can_be_empty(part) { return false }
  }

  false
}

pub fn part_can_start(part: Part, c: Char) -> Bool {
  claim result == part_may_start(part, c)

  match part {
    :literal(text) => chars.first_char(text) == c
    :field(field) => field.can_start(c)
    :optional(option) => can_start(option.body, c)
    :repeated(repetition) => can_start(repetition.body, c)
    :alternatives(alternatives) => alternatives.branches.any(branch => can_start(branch.body, c))
  }
}

// All the characters that a text of these parts can start with.
pub fn starts(parts: [Part]) -> List<Char> {
  claim every c: Char { result.has(c) == may_start(parts, c) }

  var found = List<Char>()
  for index, part in parts {
    invariant every c: Char {
      may_start(parts, c) == (found.has(c) or may_start(parts[index..], c))
    }

    found.append(part_starts(part))
    if not part_can_be_empty(part) { break }
  }

  found
}

fn part_starts(part: Part) -> List<Char> {
  claim every c: Char { result.has(c) == part_may_start(part, c) }

  match part {
    :literal(text) => if chars.first_char(text) is some(c) { [c] } else { [] }
    :field(field) => field.starts()
    :optional(option) => starts(option.body)
    :repeated(repetition) => starts(repetition.body)
    :alternatives(alternatives) => alternatives.branches.flat_map(branch => starts(branch.body))
  }
}

// The characters that, coming right after a whole text of the parts, could be read as more of them.
pub fn continuations(parts: [Part]) -> List<Char> {
  claim every c: Char { result.has(c) == may_continue(parts, c) }

  var found = List<Char>()
  for index, part in reverse parts {
    // A part can only be the last one printed if all those after it can be empty.
    invariant may_be_empty(parts[index..])

    found.append(part_continuations(part))
    if not part_can_be_empty(part) { break }
  }

  found
}

pub fn part_continuations(part: Part) -> List<Char> {
  claim every c: Char { result.has(c) == part_may_continue(part, c) }

  match part {
    :literal(_) => []
    :field(field) => field.continuations()
    :optional(option) => starts(option.body) + continuations(option.body)
    :repeated(repetition) => {
      var found = continuations(repetition.body)
      if repetition.min == 0 { found.append(starts(repetition.body)) }
      if repetition.max > max(repetition.min, 1) { found.append(later_item_starts(repetition)) }
      found
    }
    :alternatives(alternatives) => branch_continuations(alternatives.branches)
  }
}

fn branch_continuations(branches: [Branch]) -> List<Char> {
  claim every c: Char {
    result.has(c)
      == (soundness.some_fork_continues(branches, c)
        or any branch in branches { may_continue(branch.body, c) })
  }

  var found = fork_continuations(forks.start(branches)).into_list()
  for index, branch in branches {
    invariant every c: Char {
      found.has(c)
        == (soundness.some_fork_continues(branches, c)
          or any b in branches[..index] { may_continue(b.body, c) })
    }

    found.append(continuations(branch.body))
  }

  found
}

// The characters that tell the parser that another item follows one.
pub fn later_item_starts(repetition: Repeated) -> List<Char> {
  claim every c: Char { result.has(c) == may_start_later_item(repetition, c) }

  if chars.first_char(repetition.separator) is some(c) { [c] } else { starts(repetition.body) }
}

// ## Where branches fork

pub fn can_end(rest: Rest) -> Bool {
  claim result == soundness.may_end(rest)

  rest.text.is_empty() and can_be_empty(rest.parts)
}

pub fn rest_can_start(rest: Rest, c: Char) -> Bool {
  claim result == soundness.rest_may_start(rest, c)

  if rest.text.is_empty() { can_start(rest.parts, c) } else { chars.first_char(rest.text) == c }
}

// The characters that lead from a fork into one of its ways.
pub fn way_starts(way: [Cursor]) -> List<Char> {
  claim every c: Char { result.has(c) == forks.way_may_start(way, c) }

  way.flat_map(cursor => {
    if chars.first_char(cursor.rest.text) is some(c) { [c] } else { starts(cursor.rest.parts) }
  })
}

// The characters that start the rest of a branch, at a fork where another could end. It's a Set
// because most branches of a table go on alike, and each fork passes up all that's found beyond it.
fn fork_continuations(take cursors: List<Cursor>) -> Set<Char> {
  proved require forks.are_distinct(cursors)

  decreases cursors.size

  claim every c: Char { result.has(c) == forks.some_continues(old cursors, c) }
  claim terminates

  ways = forks.ways(cursors)
  ends = ways.map(way => way.any(cursor => can_end(cursor.rest)))
  first_end = ends.find_where(end => end)
  last_end = ends.find_last_where(end => end)

  spec all = ways
  var found = Set<Char>()
  for index, way in take ways {
    invariant every c: Char {
      found.has(c) == any j in 0..index {
        forks.some_continues(all[j], c)
          or forks.way_may_start(all[j], c)
            and any i in 0..all.size { i != j and forks.way_may_end(all[i]) }
      }
    }

    if first_end is some(first) and (first != index or last_end != index) {
      found.extend(way_starts(way))
    }

    // allow(deep-input): it only goes deeper at a fork, and each fork leaves a branch behind.
    found.add_all(fork_continuations(way))
  }

  found
}
