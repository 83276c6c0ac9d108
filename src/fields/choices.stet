// The field `choice`.

part of fields

// Each branch that shares a choice has its own copy. So what the parser asks of every branch is
// worked out in advance, and only reading a value goes through the words.
//
// A program with a choice in a constant has to prove these claims from its value. That works if
// they just go through the lists, but not with `is_sorted` or `every c: Char`.
type Choice {
  words: List<Text>,
  sorted_starts: List<Char>,  // The words' first characters, with no repeats, for a binary search.
  has_empty_word: Bool,
  listing: Text,  // The words as a message lists them.
}
  claim every i in 1..@sorted_starts.size { @sorted_starts[i - 1] <= @sorted_starts[i] }
  claim every word in @words {
    if chars.lead(word) is some(c) { @sorted_starts.has(c) }
  }
  claim every c in @sorted_starts {
    any word in @words { chars.lead(word) == c }
  }
  claim @has_empty_word == any word in @words { word.size == 0 }

Choice is Equal

pub fn choice(name: Str, take words: List<Text>) -> Field {
  var sorted_starts = first_chars(words)
  sorted_starts.sort()
  sorted_starts.dedup()

  has_empty_word = words.any(word => word.is_empty())
  listing = listing_of(words)
  Field { name, format: :choice(Choice { words, sorted_starts, has_empty_word, listing }) }
}

// The first character of each word, in the words' order. `sorted_starts` has the same characters,
// but can't stand in for these: a clash at a fork names the first of them that another branch can
// start with, so their order shows in a Refusal.
fn first_chars(words: [Text]) -> List<Char> {
  claim every c: Char {
    result.has(c) == any word in words { chars.lead(word) == c }
  }

  words.filter_map(word => chars.first_char(word))
}

fn Choice.can_start(self, c: Char) -> Bool {
  @sorted_starts.get(@sorted_starts.partition_point(start => start < c)) == c
}

// Whether the two are equal, given that they can start with the same character only if they are.
fn Choice.is_like_once_checked(self, other: Choice) -> Bool {
  if @sorted_starts.first() is some(c) { return other.sorted_starts.first() == c }

  // If neither can start with anything, all their words are empty, so only the counts can differ.
  // With the same words they have the same listing too, but the proof has to see that compared,
  // since no claim ties a listing to its words. It's short, however many words there are.
  other.sorted_starts.is_empty() and @words.size == other.words.size and @listing == other.listing
}

// The size of the longest word that `input` starts with, or 0 if there's none.
fn longest_match(input: Str, words: [Text]) -> Size {
  claim result == longest_word(input, words)

  var longest: Size = 0
  for word in words {
    if word.size > longest and input.starts_with(word) { longest = word.size }
  }

  longest
}

// The characters that come after a word in the longer words that start with it. There may be too
// many words to try every pair, so it looks up each beginning that's the size of some word.
fn extensions(words: [Text]) -> List<Char> {
  claim every c: Char {
    result.has(c) == any word in words {
      any longer in words {
        longer.starts_with(word) and chars.lead(longer.bytes[word.size..]) == c
      }
    }
  }

  known = Set.of(words)
  sizes = Set.of(words.map(word => word.size)).into_list()
  var found = List<Char>()
  for index, longer in words {
    invariant every c: Char {
      found.has(c) == any earlier in words[..index] { follows_a_word(c, earlier, known) }
    }

    found.append(chars_after_words(longer, known, sizes))
  }

  found
}

fn chars_after_words(longer: Str, words: Set<Text>, sizes: [Int]) -> List<Char> {
  proved require every word: Text {
    if words.has(word) { sizes.has(word.size) }
  }

  claim every c: Char { result.has(c) == follows_a_word(c, longer, words) }

  sizes.filter_map(size => {
    if words.has(try longer.slice(0, size)) { chars.first_char(longer[size..]) } else { none }
  })
}
