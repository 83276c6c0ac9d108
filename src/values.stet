// The values that a template prints and parses, which a user's conversions build and take apart.

// What one part holds, unless it's a literal.
pub type Value =
  | int(Int)
  | text(Text)
  | optional(Values?)
  | repeated(List<Values>)
  | branch(Box<Chosen>)  // Without the Box, every Value would be larger.

// The name of one branch of some alternatives, and that branch's values.
pub data Chosen { name: Text, values: Values }

pub data Entry { name: Text, value: Value }

// An entry for each part in a list but its literals, in the same order.
pub data Values { entries: List<Entry> }

// A conversion asked for a name that isn't there, or that holds another kind of value.
pub data NoSuchValue { name: Text, kind: Kind }

pub table Kind | noun: Str {
  int          | "integer"
  text         | "text"
  optional     | "option"
  repeated     | "repetition"
  branch       | "set of alternatives"
}

NoSuchValue is Shown {
  fn text(self) -> Text { "no {@kind.noun} is named {@name}" }
}

pub fn Values.new() -> Values { Values { entries: [] } }

// Adds the value of a field that holds an integer.
pub fn Values.with_int(take self, name: Str, number: Int) -> Values {
  claim result.is_extension(old self, name, :int(number))

  @and_then(name, :int(number))
}

// Adds the value of a field that holds text.
pub fn Values.with_text(take self, name: Str, text: Str) -> Values {
  claim result.is_extension(old self, name, :text(text))

  @and_then(name, :text(text))
}

// Adds the values inside an option, or none to leave the option out.
pub fn Values.with_optional(take self, name: Str, take inner: Values?) -> Values {
  claim result.is_extension(old self, name, :optional(old inner))

  @and_then(name, :optional(inner))
}

// Adds the values of each item of a repetition.
pub fn Values.with_repeated(take self, name: Str, take items: List<Values>) -> Values {
  claim result.is_extension(old self, name, :repeated(old items))

  @and_then(name, :repeated(items))
}

// Adds which branch the alternatives called `name` take, and the values inside that branch.
pub fn Values.with_branch(take self, name: Str, branch: Str, take inner: Values) -> Values {
  spec chosen = Chosen { name: branch, values: old inner }

  claim result.is_extension(old self, name, :branch(Box.of(chosen)))

  @and_then(name, :branch(Box.of(Chosen { name: branch, values: inner })))
}

fn Values.and_then(take self, name: Str, take value: Value) -> Values {
  @entries.push(Entry { name, value })
  self
}

pub fn Values.int(self, name: Str) -> Int fails NoSuchValue {
  claim if @named(name) is some(:int(held)) { succeeds and result == held } else { fails }

  some(:int(number)) = @get(name) else fail NoSuchValue { name, kind: :int }
  number
}

pub fn Values.text(self, name: Str) -> Str fails NoSuchValue {
  from self

  claim if @named(name) is some(:text(held)) { succeeds and result == held } else { fails }

  some(:text(text)) = @get(name) else fail NoSuchValue { name, kind: :text }
  text
}

// Returns the values inside an option, or none if it was left out.
pub fn Values.optional(self, name: Str) -> read Values? fails NoSuchValue {
  from self

  claim if @named(name) is some(:optional(held)) { succeeds and result == held } else { fails }

  some(:optional(inner)) = @get(name) else fail NoSuchValue { name, kind: :optional }
  inner
}

// Returns the values of each item of a repetition.
pub fn Values.repeated(self, name: Str) -> [Values] fails NoSuchValue {
  from self

  claim if @named(name) is some(:repeated(held)) { succeeds and result == held } else { fails }

  some(:repeated(items)) = @get(name) else fail NoSuchValue { name, kind: :repeated }
  items
}

// Returns which branch the alternatives called `name` took, and the values inside that branch.
pub fn Values.branch(self, name: Str) -> read Chosen fails NoSuchValue {
  from self

  claim if @named(name) is some(:branch(held)) { succeeds and result == held } else { fails }

  some(:branch(chosen)) = @get(name) else fail NoSuchValue { name, kind: :branch }
  chosen
}

fn Values.get(self, name: Str) -> read Value? {
  from self

  (try @entries.first_where(entry => entry.name == name)).value
}

// ## What the claims mean

// Whether these are the values in `before`, and then one more.
spec fn Values.is_extension(self, before: Values, name: Str, value: Value) -> Bool {
  @entries == before.entries + [Entry { name, value }]
}

// The value of the first entry that has this name.
spec fn Values.named(self, name: Str) -> Value? {
  @entries[try @entries.find_where(entry => entry.name == name)].value
}
