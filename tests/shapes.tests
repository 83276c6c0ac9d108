// Describes a template in a form that the models and the generators can take apart.

import twoway { Part }

// Random templates use so few characters that their parts often clash.
pub const characters: List<Text> = ["a", "0", "1", "-", "%", ".", "/", " ", "µ", "°"]
pub const ascii_characters = characters.filter(c => c.is_ascii())

pub const unlimited = Int.max_value()

// The model's own description of a part, since it can't look inside a Field. Each case holds the
// arguments of the function that makes the part.
pub type Shape =
  | literal(Text)
  | field(FieldShape)
  | optional(List<Shape>)
  | repeated(List<Shape>, Text, Int, Int)
  | alternatives(List<List<Shape>>)

pub type FieldShape =
  | int(Int, Int, Int)
  | digits(Int, Int, Int?)
  | word(Text, Int, Int)
  | text(Text, Bool, Char?)
  | segment(Text, Char?)
  | choice(List<Text>)

pub fn parts_of(shapes: [Shape]) -> List<Part> {
  List.filled_by(shapes.size, index => {
    name = "p{index}"
    match shapes[index] {
      :literal(text) => twoway.literal(text)
      :field(:int(min, max, width)) => twoway.int(name, min, max, width)
      :field(:digits(width, min, max)) => twoway.digits(name, width, min, max)
      :field(:word(alphabet, min, max)) => {
        twoway.word(name, ascii_set_where(c => alphabet.has(c)), min, max)
      }
      :field(:text(keep, may_be_empty, stand_in)) => {
        twoway.text(name, ascii_set_where(c => keep.has(c)), may_be_empty, stand_in)
      }
      :field(:segment(keep, stand_in)) => {
        twoway.segment(name, ascii_set_where(c => keep.has(c)), stand_in)
      }
      :field(:choice(words)) => twoway.choice(name, words)
      :optional(body) => twoway.optional(name, parts_of(body))
      :repeated(body, separator, min, max) => {
        twoway.repeated(name, parts_of(body), separator, min, max)
      }
      :alternatives(bodies) => {
        branches = List.filled_by(bodies.size, i => twoway.branch("b{i}", parts_of(bodies[i])))
        twoway.alternatives(name, branches)
      }
    }
  })
}
