// Decides whether a list of parts may become a template.

import json
import ./fields { Field }
import ./forks { Cursor, way_may_start }
import ./lookahead
import ./parts { Branch, Part, Repeated }
import ./proofs/weights { part_weight, weight }
import ./soundness { clashes, has_distinct_names, is_sound, items_clash, may_start, part_is_sound }

// Points to one part of a template. The path has its index, after those of the parts and the
// branches around it.
pub data Place { path: List<Int>, description: Text }

// Why a template was refused.
pub type Refusal =
  | invalid_limits(Place)  // This is also for a stand-in that isn't allowed.
  | duplicate_name(Place)
  | empty_body(Place)  // Its body can print as nothing, which would look as if it were left out.
  | clash(Clash)
  | no_branch(Place)
  | same_end(Place, Place)  // Two branches could both end where they fork.

// On seeing `character`, a parser couldn't tell whether it's for `first` or starts `second`.
pub data Clash { first: Place, second: Place, character: Char }

// How a stand-in's Place begins, and no other's can. A new case or field would break the patterns
// in callers' programs, so this is all that tells its refusal from one for limits.
const stand_in_words = "the stand-in"

Place is Shown {
  fn text(self) -> Text {
    "{@description} (part {@path.map(index => "{index}").join(".")})"
  }
}

Refusal is Shown {
  fn text(self) -> Text {
    match self {
      :invalid_limits(place) if place.description.starts_with(stand_in_words) => {
        "{place} must be \"+\", \"-\", \"_\" or \".\""
      }
      :invalid_limits(place) => "{place} has limits that can't be met"
      :duplicate_name(place) => "{place} has the same name as a part before it"
      :empty_body(place) => "{place} has a body that can be empty"
      :clash(clash) => {
        character = json.quote("{clash.character}")
        "{character} could continue {clash.first} or start {clash.second}"
      }
      :no_branch(place) => "{place} must have at least one branch"
      :same_end(first, second) => "{first} and {second} could both end after the same text"
    }
  }
}

// Checks `parts`, which are the body of the part at `outer`, or the whole template if that's empty.
pub fn check_parts(parts: [Part], outer: [Int]) fails Refusal {
  claim succeeds == is_sound(parts)
  claim terminates

  check_names(parts, outer)
  for index, part in parts { check_part(part, outer + [index]) }
  for index, part in parts {
    if clash_with_following(part, parts[index + 1..]) is some(c) {
      first = continued_place(part, outer + [index], c)
      fail :clash(Clash {
        first,
        second: start_place(parts[index + 1..], index + 1, outer, c),
        character: c,
      })
    }
  }
}

fn check_names(parts: [Part], outer: [Int]) fails Refusal {
  claim succeeds == has_distinct_names(parts)

  var names = Set<Text>()
  for index, part in parts {
    invariant every name: Text {
      names.has(name) == any j in 0..index { parts[j].name() == name }
    }

    name = part.name() else continue
    if names.has(name) { fail :duplicate_name(place(part, outer + [index])) }
    names.add(name)
  }
}

fn check_part(part: Part, path: [Int]) fails Refusal {
  claim succeeds == part_is_sound(part)

  match part {
    :literal(_) => {}
    :field(field) => if not field.has_valid_limits() {
      fail :invalid_limits(limits_place(field, path))
    }
    :optional(option) => {
      check_parts(option.body, path)
      if lookahead.can_be_empty(option.body) { fail :empty_body(place(part, path)) }
    }
    :repeated(repetition) => {
      if not (0 <= repetition.min <= repetition.max and repetition.max > 0) {
        fail :invalid_limits(place(part, path))
      }

      check_parts(repetition.body, path)
      if lookahead.can_be_empty(repetition.body) { fail :empty_body(place(part, path)) }
      if clash_between_items(repetition) is some(c) {
        second = Place { path, description: "another item of {part.description()}" }
        fail :clash(Clash { first: continued_place(part, path, c), second, character: c })
      }
    }
    :alternatives(alternatives) => {
      if alternatives.branches.is_empty() { fail :no_branch(place(part, path)) }
      check_branch_names(alternatives.branches, path)
      for index, branch in alternatives.branches {
        check_parts(branch.body, path + [index])
        if lookahead.can_be_empty(branch.body) {
          fail :empty_body(branch_place(branch, index, path))
        }
      }

      check_forks(forks.start(alternatives.branches), path)
    }
  }
}

fn check_branch_names(branches: [Branch], path: [Int]) fails Refusal {
  claim succeeds == soundness.have_distinct_names(branches)

  var names = Set<Text>()
  for index, branch in branches {
    invariant every name: Text {
      names.has(name) == any j in 0..index { branches[j].name == name }
    }

    if names.has(branch.name) { fail :duplicate_name(branch_place(branch, index, path)) }
    names.add(branch.name)
  }
}

// Checks that the next character settles every fork that's ahead of the cursors.
fn check_forks(take cursors: List<Cursor>, path: [Int]) fails Refusal {
  proved require forks.are_distinct(cursors)

  decreases cursors.size

  claim succeeds == forks.all_settled(old cursors)
  claim terminates

  ways = forks.ways(cursors)
  check_starts(ways, path)
  check_ends(ways, path)

  // allow(deep-input): it only goes deeper at a fork, and each fork leaves a branch behind.
  for way in take ways { check_forks(way, path) }
}

fn check_starts(ways: [List<Cursor>], path: [Int]) fails Refusal {
  claim succeeds == forks.ways_start_apart(ways)

  var taken = Map<Char, Size>()
  for index, way in ways {
    starts = lookahead.way_starts(way)
    for done, c in starts {
      invariant every d, i in taken { i <= index and way_may_start(ways[i], d) }
      invariant every i in 0..index {
        every d: Char {
          if way_may_start(ways[i], d) { taken.get(d) == i }
        }
      }

      invariant every d in starts[..done] { taken.get(d) == index }

      earlier = taken.get_or_insert(c, index)
      if earlier != index { fail :clash(fork_clash(ways[earlier], way, path, c)) }
    }
  }
}

fn check_ends(ways: [List<Cursor>], path: [Int]) fails Refusal {
  claim succeeds == forks.ways_end_apart(ways)

  var earlier: Place? = none
  for index, way in ways {
    invariant (earlier is not none) == any i in 0..index { forks.way_may_end(ways[i]) }

    cursor = way.first_where(cursor => lookahead.can_end(cursor.rest)) else continue
    here = branch_place(cursor.branch, cursor.index, path)
    if earlier is some(first) { fail :same_end(first, here) }
    earlier = here
  }
}

// A character that could either continue `part` or start the parts after it.
fn clash_with_following(part: Part, following: [Part]) -> Char? {
  claim (result is not none) == clashes(part, following)
  claim if result is some(c) { may_start(following, c) }

  continuations = lookahead.part_continuations(part)
  if continuations.is_empty() { return none }  // This saves a walk over all that may be left out.
  first_shared(continuations, lookahead.starts(following))
}

// A character that could either continue one item or start the next.
fn clash_between_items(repetition: Repeated) -> Char? {
  claim (result is not none) == items_clash(repetition)

  if repetition.max == 1 { return none }
  first_shared(lookahead.continuations(repetition.body), lookahead.later_item_starts(repetition))
}

// Either list may have a character for each word of a large choice.
fn first_shared(continuations: [Char], starts: [Char]) -> Char? {
  claim if result is some(c) {
    continuations.has(c) and starts.has(c)
  } else {
    every c: Char { not (continuations.has(c) and starts.has(c)) }
  }

  known = Set.of(starts)
  continuations.first_where(c => known.has(c))
}

// ## Pointing to a clash

// Points into a branch of each way, since `c` starts both.
fn fork_clash(way: [Cursor], other_way: [Cursor], outer: [Int], c: Char) -> Clash {
  proved require way_may_start(way, c) and way_may_start(other_way, c)

  var (branch, first) = way_start_place(way, outer, c)
  var (other_branch, second) = way_start_place(other_way, outer, c)
  first.description = "the branch {branch} with {first.description}"
  second.description = "{second.description} in the branch {other_branch}"
  Clash { first, second, character: c }
}

// The name of a branch that lets `way` start with `c`, and the innermost part of it that does.
fn way_start_place(way: [Cursor], outer: [Int], c: Char) -> (Text, Place) {
  proved require way_may_start(way, c)

  cursor = way.first_where(cursor => lookahead.rest_can_start(cursor.rest, c))
    else panic("one of the branches can go on with c")

  path = outer + [cursor.index]
  found = if cursor.rest.text.is_empty() {
    start_place(cursor.rest.parts, cursor.parts_passed(), path, c)
  } else {
    place(:literal(cursor.rest.text), path + [cursor.parts_passed() - 1])
  }

  (cursor.branch.name, found)
}

// The innermost part that lets `parts` start with `c`. They're counted from `first`.
fn start_place(parts: [Part], first: Int, outer: [Int], c: Char) -> Place {
  proved require may_start(parts, c) and first <= Size.largest()

  claim terminates

  index = parts.find_where(part => lookahead.part_can_start(part, c))
    else panic("one of the parts can start with c")

  part = parts[index]
  path = outer + [first + index]
  branches = part.branches()
  if branches.find_where(branch => lookahead.can_start(branch.body, c)) is some(i) {
    // allow(deep-input): as below.
    start_place(branches[i].body, 0, path + [i], c)
  } else if lookahead.can_start(part.body(), c) {
    // allow(deep-input): it goes no deeper than the template is nested.
    start_place(part.body(), 0, path, c)
  } else {
    place(part, path)
  }
}

// The innermost part that would take `c` as more of `part`.
fn continued_place(part: Part, path: [Int], c: Char) -> Place {
  decreases (part_weight(part), 0)

  claim terminates

  for index, branch in part.branches() {
    if continued_inside(branch.body, path + [index], c) is some(found) { return found }
  }

  continued_inside(part.body(), path, c) else place(part, path)
}

fn continued_inside(body: [Part], outer: [Int], c: Char) -> Place? {
  decreases (weight(body), 1)

  for index, part in reverse body {
    if lookahead.part_continuations(part).has(c) {
      // allow(deep-input): it goes no deeper than the template is nested.
      return continued_place(part, outer + [index], c)
    }

    if not lookahead.part_can_be_empty(part) { break }
  }

  none
}

fn place(part: Part, path: [Int]) -> Place { Place { path, description: part.description() } }

// A field with a stand-in has no other setting that could be wrong.
fn limits_place(field: Field, path: [Int]) -> Place {
  whole = place(:field(field), path)
  stand_in = fields.stand_in_of(field) else return whole
  Place { path, description: "{stand_in_words} {json.quote("{stand_in}")} of {whole.description}" }
}

fn branch_place(branch: Branch, index: Size, outer: [Int]) -> Place {
  Place { path: outer + [index], description: "the branch {branch.name}" }
}
