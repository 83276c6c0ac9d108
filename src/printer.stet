// Turns values into text.

import ./fields { Field }
import ./parts { Part }
import ./values { Value, Values }

// Why some values couldn't be printed. `path` names the one at fault.
pub data Misfit { path: Text, problem: Problem }

pub type Problem =
  | missing          // The values ended before this one.
  | misplaced(Text)  // An entry with this other name came in its place.
  | extra            // The template has no part left for it.
  | unfit(Field)     // It's not one of the values that the field holds.

Misfit is Shown {
  fn text(self) -> Text {
    match @problem {
      :missing => "{@path} has no value"
      :misplaced(found) => "{@path} comes next in the template, but the next value is {found}"
      :extra => "{@path} has a value, but no part is left for it"
      :unfit(field) => "{@path} must be {field.description()}"
    }
  }
}

// Appends the text of `parts` to `out`. After a failure, `out` holds an unfinished text.
pub fn print_parts(edit out: Text, parts: [Part], values: Values) fails Misfit {
  var entries = values.entries[..]
  for part in parts {
    match part {
      :literal(text) => out.add(text)
      :field(field) => {
        entry = entries.first() else fail Misfit { path: field.name, problem: :missing }
        if entry.name != field.name {
          fail Misfit { path: field.name, problem: :misplaced(entry.name) }
        }

        print_field(edit out, field, entry.value)
        entries = entries[1..]
      }
    }
  }

  if entries.first() is some(entry) { fail Misfit { path: entry.name, problem: :extra } }
}

fn print_field(edit out: Text, field: Field, value: Value) fails Misfit {
  out.add(field.print(value) else fail Misfit { path: field.name, problem: :unfit(field) })
}
