// Turns values into text.

import ./fields { Field, FieldSummary }
import ./meaning { fit, text_of, value_fits, value_text }
import ./parts { Alternatives, Optional, Part, Repeated }
import ./values { Entry, Value, Values }

// Why some values couldn't be printed. `path` names the one at fault, as in "tags[2].tag".
pub data Misfit { path: Text, problem: Problem }

pub type Problem =
  | missing              // The values ended before this one.
  | misplaced(Text)      // An entry with this other name came in its place.
  | extra                // The template has no part left for it.
  | unfit(FieldSummary)  // It's not one of the values that the field holds.
  | not_an_option
  | not_a_repetition
  | too_few(Int)   // A repetition has fewer items than this.
  | too_many(Int)  // A repetition has more items than this.
  | not_a_branch
  | no_such_branch(Text)  // The alternatives have no branch of this name.

Misfit is Shown {
  fn text(self) -> Text {
    match @problem {
      :missing => "{@path} has no value"
      :misplaced(found) => "{@path} comes next in the template, but the next value is {found}"
      :extra => "{@path} has a value, but no part is left for it"
      :unfit(field) => "{@path} must be {field.description}"
      :not_an_option => "{@path} must be an option"
      :not_a_repetition => "{@path} must be a repetition"
      :too_few(min) => "{@path} must have at least {min.with_noun("item", "items")}"
      :too_many(max) => "{@path} must have at most {max.with_noun("item", "items")}"
      :not_a_branch => "{@path} must be a branch"
      :no_such_branch(name) => "{@path} has no branch named {name}"
    }
  }
}

// Appends the text of `parts` to `out`. After a failure, `out` holds an unfinished text.
pub fn print_parts(edit out: Text, parts: [Part], values: Values) fails Misfit {
  claim succeeds == fit(parts, values.entries)
  claim if succeeds { out == old out + text_of(parts, values.entries) }

  var entries = values.entries[..]
  for index, part in parts {
    invariant out + text_of(parts[index..], entries) == old out + text_of(parts, values.entries)

    match part {
      :literal(text) => out.add(text)
      :field(field) => print_field(edit out, field, first_value(entries, field.name))
      :optional(option) => print_optional(edit out, option, first_value(entries, option.name))
      :repeated(repetition) => {
        print_repeated(edit out, repetition, first_value(entries, repetition.name))
      }
      :alternatives(alternatives) => {
        print_branch(edit out, alternatives, first_value(entries, alternatives.name))
      }
    }

    if part is not :literal(_) { entries = entries[1..] }
  }

  if entries.first() is some(entry) { fail Misfit { path: entry.name, problem: :extra } }
}

// The value of the first entry, which has to be the one for `name`.
fn first_value(entries: [Entry], name: Str) -> read Value fails Misfit {
  from entries

  entry = entries.first() else fail Misfit { path: name, problem: :missing }
  if entry.name != name { fail Misfit { path: name, problem: :misplaced(entry.name) } }
  entry.value
}

fn print_field(edit out: Text, field: Field, value: Value) fails Misfit {
  text = field.print(value) else {
    summary = FieldSummary { name: field.name, description: field.description() }
    fail Misfit { path: field.name, problem: :unfit(summary) }
  }

  out.add(text)
}

fn print_optional(edit out: Text, option: Optional, value: Value) fails Misfit {
  claim succeeds == value_fits(:optional(option), value)
  claim if succeeds { out == old out + value_text(:optional(option), value) }

  :optional(inner) = value else fail Misfit { path: option.name, problem: :not_an_option }
  if inner is some(values) {
    print_parts(edit out, option.body, values) catch e { fail e.inside(option.name) }
  }
}

fn print_repeated(edit out: Text, repetition: Repeated, value: Value) fails Misfit {
  claim succeeds == value_fits(:repeated(repetition), value)
  claim if succeeds { out == old out + value_text(:repeated(repetition), value) }

  path = repetition.name
  :repeated(items) = value else fail Misfit { path, problem: :not_a_repetition }
  if items.size < repetition.min { fail Misfit { path, problem: :too_few(repetition.min) } }
  if items.size > repetition.max { fail Misfit { path, problem: :too_many(repetition.max) } }

  for index, item in items {
    if index > 0 { out.add(repetition.separator) }
    print_parts(edit out, repetition.body, item) catch e { fail e.inside("{path}[{index}]") }
  }
}

fn print_branch(edit out: Text, alternatives: Alternatives, value: Value) fails Misfit {
  claim succeeds == value_fits(:alternatives(alternatives), value)
  claim if succeeds {
    out == old out + value_text(:alternatives(alternatives), value)
  }

  path = alternatives.name
  :branch(chosen) = value else fail Misfit { path, problem: :not_a_branch }
  index = alternatives.branches.find_where(branch => branch.name == chosen.name)
    else fail Misfit { path, problem: :no_such_branch(chosen.name) }

  print_parts(edit out, alternatives.branches[index].body, chosen.values) catch e {
    fail e.inside("{path}.{chosen.name}")
  }
}

fn Misfit.inside(self, outer: Str) -> Misfit { Misfit { ..self, path: "{outer}.{@path}" } }
