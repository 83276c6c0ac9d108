// Decides whether a list of parts may become a template.

import ./fields
import ./forks { Cursor, way_may_start }
import ./lookahead
import ./parts { Branch, Part, Repeated }
import ./places { branch_place, continued_place, fork_clash, place, start_place }
import ./refusals { Clash, Place, Refusal }
import ./soundness { clashes, has_distinct_names, is_sound, items_clash, may_start, part_is_sound }

// Checks `parts`, which are the body of the part at `outer`, or the whole template if that's empty.
pub fn check_parts(parts: [Part], outer: [Int]) fails Refusal {
  claim succeeds == is_sound(parts)
  claim terminates

  check_names(parts, outer)
  for index, part in parts { check_part(part, outer + [index]) }
  for index, part in parts {
    if clash_with_following(part, parts[index + 1..]) is some(c) {
      first = continued_place(part, outer + [index], c)
      fail :clash(Clash {
        first,
        second: start_place(parts[index + 1..], index + 1, outer, c),
        character: c,
      })
    }
  }
}

fn check_names(parts: [Part], outer: [Int]) fails Refusal {
  claim succeeds == has_distinct_names(parts)

  var names = Set<Text>()
  for index, part in parts {
    invariant every name: Text {
      names.has(name) == any j in 0..index { parts[j].name() == name }
    }

    name = part.name() else continue
    if names.has(name) { fail :duplicate_name(place(part, outer + [index])) }
    names.add(name)
  }
}

fn check_part(part: Part, path: [Int]) fails Refusal {
  claim succeeds == part_is_sound(part)

  match part {
    :literal(_) => {}
    :field(field) => {
      if fields.bad_stand_in(field) is some(c) { fail refusals.for_stand_in(c, place(part, path)) }
      if not field.has_valid_limits() { fail :invalid_limits(place(part, path)) }
    }
    :optional(option) => {
      check_parts(option.body, path)
      if lookahead.can_be_empty(option.body) { fail :empty_body(place(part, path)) }
    }
    :repeated(repetition) => {
      if not (0 <= repetition.min <= repetition.max and repetition.max > 0) {
        fail :invalid_limits(place(part, path))
      }

      check_parts(repetition.body, path)
      if lookahead.can_be_empty(repetition.body) { fail :empty_body(place(part, path)) }
      if clash_between_items(repetition) is some(c) {
        second = Place { path, description: "another item of {part.description()}" }
        fail :clash(Clash { first: continued_place(part, path, c), second, character: c })
      }
    }
    :alternatives(alternatives) => {
      if alternatives.branches.is_empty() { fail :no_branch(place(part, path)) }
      check_branch_names(alternatives.branches, path)
      for index, branch in alternatives.branches {
        check_parts(branch.body, path + [index])
        if lookahead.can_be_empty(branch.body) {
          fail :empty_body(branch_place(branch, index, path))
        }
      }

      check_forks(forks.start(alternatives.branches), path)
    }
  }
}

fn check_branch_names(branches: [Branch], path: [Int]) fails Refusal {
  claim succeeds == soundness.have_distinct_names(branches)

  var names = Set<Text>()
  for index, branch in branches {
    invariant every name: Text {
      names.has(name) == any j in 0..index { branches[j].name == name }
    }

    if names.has(branch.name) { fail :duplicate_name(branch_place(branch, index, path)) }
    names.add(branch.name)
  }
}

// Checks that the next character settles every fork that's ahead of the cursors.
fn check_forks(take cursors: List<Cursor>, path: [Int]) fails Refusal {
  proved require forks.are_distinct(cursors)

  decreases cursors.size

  claim succeeds == forks.pass_fork_check(old cursors)
  claim terminates

  ways = forks.ways(cursors)
  check_starts(ways, path)
  check_ends(ways, path)

  // allow(deep-input): it only goes deeper at a fork, and each fork leaves a branch behind.
  for way in take ways { check_forks(way, path) }
}

fn check_starts(ways: [List<Cursor>], path: [Int]) fails Refusal {
  claim succeeds == forks.ways_start_apart(ways)

  var taken = Map<Char, Size>()
  for index, way in ways {
    starts = lookahead.way_starts(way)
    for done, c in starts {
      invariant every d, i in taken { i <= index and way_may_start(ways[i], d) }
      invariant every i in 0..index {
        every d: Char {
          if way_may_start(ways[i], d) { taken.get(d) == i }
        }
      }

      invariant every d in starts[..done] { taken.get(d) == index }

      earlier = taken.get_or_insert(c, index)
      if earlier != index { fail :clash(fork_clash(ways[earlier], way, path, c)) }
    }
  }
}

fn check_ends(ways: [List<Cursor>], path: [Int]) fails Refusal {
  claim succeeds == forks.ways_end_apart(ways)

  var earlier: Place? = none
  for index, way in ways {
    invariant (earlier is not none) == any i in 0..index { forks.way_may_end(ways[i]) }

    cursor = way.first_where(cursor => lookahead.can_end(cursor.rest)) else continue
    here = branch_place(cursor.branch, cursor.index, path)
    if earlier is some(first) { fail :same_end(first, here) }
    earlier = here
  }
}

// A character that could either continue `part` or start the parts after it.
fn clash_with_following(part: Part, following: [Part]) -> Char? {
  claim (result is not none) == clashes(part, following)
  claim if result is some(c) { may_start(following, c) }

  continuations = lookahead.part_continuations(part)
  if continuations.is_empty() { return none }  // This saves a walk over all that may be left out.
  first_shared(continuations, lookahead.starts(following))
}

// A character that could either continue one item or start the next.
fn clash_between_items(repetition: Repeated) -> Char? {
  claim (result is not none) == items_clash(repetition)

  if repetition.max == 1 { return none }
  first_shared(lookahead.continuations(repetition.body), lookahead.later_item_starts(repetition))
}

// Either list may have a character for each word of a large choice.
fn first_shared(continuations: [Char], starts: [Char]) -> Char? {
  claim if result is some(c) {
    continuations.has(c) and starts.has(c)
  } else {
    every c: Char { not (continuations.has(c) and starts.has(c)) }
  }

  known = Set.of(starts)
  continuations.first_where(c => known.has(c))
}
