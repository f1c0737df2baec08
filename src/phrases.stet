// Finds the longest known phrase at a point in the text.
import ./english
import ./plurals
import ./tokens { Shape, Token }

// Which capitals a word of the text needs. Any word may have more, as at the start of a sentence.
type Capitals = any_case | first | all

// If a word stands for any whole number, its spellings are what may follow the digits.
data Word {
  spellings: List<Text>,
  capitals: Capitals,
  is_possessive: Bool,
  is_any_number: Bool = false,
}

pub type Phrase { words: List<Word> } where words.size > 0 and not words[0].is_any_number

const digits = ascii_set("0123456789")

// An acronym such as IT needs all its capitals, but a SUPPLIER may be called the Supplier.
const max_acronym_bytes = 3

fn capitals_of(token: Token) -> Capitals {
  match token.shape {
    :lower | :number => :any_case
    :capital => :first
    :upper => if token.key.size <= max_acronym_bytes { :all } else { :first }
  }
}

// Whether a token can be word `i` of a term that was written so. It has the same spelling, or is
// the plural or the singular of the term's noun. Between two words, "and" and & are the same. It
// has at least the same capitals, and only the last word can be made possessive.
pub spec fn is_same_word(written: [Token], i: Int, token: Token) -> Bool {
  if not 0 <= i < written.size { return false }
  word = written[i]
  is_last = i == written.size - 1
  is_noun = is_last
    or word.is_possessive
    or english.minor_words.has(written[i + 1].key)
    or written[i + 1].key == "&"
  is_and = i > 0 and not is_last and word.key is "and" | "&"
  is_link = is_and or (i > 0 and not is_last and english.minor_words.has(word.key))
  needs_capital = word.shape is :capital | :upper and not is_link
  is_acronym = word.shape == :upper and word.key.size <= 3

  (token.key == word.key
      or (is_and and token.key is "and" | "&")
      or (is_noun and not is_and and plurals.spellings(word.key).has(token.key)))
    and (not needs_capital or token.shape == :upper or (token.shape == :capital and not is_acronym))
    and (token.is_possessive == word.is_possessive or (is_last and token.is_possessive))
}

// Whether the text begins with a mention of a term that was written so.
pub spec fn is_mention(written: [Token], text: [Token]) -> Bool {
  written.size <= text.size and every i in 0..written.size { is_same_word(written, i, text[i]) }
}

// Whether this phrase accepts exactly the mentions of a term that was written so.
pub spec fn Phrase.stands_for(self, written: [Token]) -> Bool {
  @words.size == written.size and every i in 0..written.size {
    every token: Token {
      @words[i].accepts(token, i == written.size - 1) == is_same_word(written, i, token)
    }
  }
}

fn is_minor(token: Token) -> Bool { token.key == "&" or english.minor_words.has(token.key) }

// The words that may be plural are the last, an owner, and one such as the first in Event of
// Default.
pub fn Phrase.of(written: [Token]) -> Phrase {
  require written.size > 0
  claim result.stands_for(written)

  Phrase {
    words: List.filled_by(written.size, i => {
      token = written[i]
      is_noun = i == written.size - 1 or token.is_possessive or is_minor(written[i + 1])
      is_link = 0 < i < written.size - 1 and is_minor(token)
      Word {
        spellings: if is_link and token.key is "and" | "&" {
          ["and", "&"]
        } else if is_noun {
          plurals.spellings(token.key)
        } else {
          [token.key]
        },
        capitals: if is_link { :any_case } else { capitals_of(token) },
        is_possessive: token.is_possessive,
      }
    }),
  }
}

// Returns the same phrase with any whole numbers, if it has one after its first word.
pub fn Phrase.with_any_numbers(self) -> Phrase? {
  var words = @words
  for edit word in words[1..] {
    if word.spellings[0].trim_start_chars(digits).is_empty() {
      word.spellings = word.spellings.map(spelling => "{spelling.trim_start_chars(digits)}")
      word.is_any_number = true
    }
  }

  if words.any(word => word.is_any_number) { Phrase { words } } else { none }
}

pub fn Phrase.size(self) -> Size { @words.size }

table has_capitals(needed: Capitals, shape: Shape) -> Bool {
  :any_case | _                  => true
  :first    | :capital or :upper => true
  :all      | :upper             => true
  _         | _                  => false
}

spec fn Word.accepts(self, token: Token, is_last: Bool) -> Bool {
  is_spelled = if @is_any_number {
    token.shape == :number
      and any ending in @spellings { ending == token.key.trim_start_chars(digits) }
  } else {
    @spellings.has(token.key)
  }

  is_spelled
    and (@capitals == :any_case
      or token.shape == :upper
      or (token.shape == :capital and @capitals == :first))
    and (token.is_possessive == @is_possessive or (is_last and token.is_possessive))
}

// Only a phrase's last word can be made possessive: the Customer's Data isn't the Customer Data.
fn Word.fits(self, token: Token, is_last: Bool) -> Bool {
  is_spelled = if @is_any_number {
    token.shape == :number and @spellings.has(token.key.trim_start_chars(digits))
  } else {
    @spellings.has(token.key)
  }

  is_spelled
    and has_capitals(@capitals, token.shape)
    and (token.is_possessive == @is_possessive or (is_last and token.is_possessive))
}

pub fn Phrase.begins(self, text: [Token]) -> Bool {
  claim if result {
    @words.size <= text.size and @words[0].spellings.has(text[0].key)
  }

  claim result
    == (@words.size <= text.size
      and every i in 0..@words.size { @words[i].accepts(text[i], i == @words.size - 1) })

  @words.size <= text.size
    and every i in 0..@words.size { @words[i].fits(text[i], i == @words.size - 1) }
}

// A term's phrase fits every mention of that term, word by word, and nothing else.
pub proof fn begins_each_mention(phrase: Phrase, written: [Token], text: [Token]) {
  require phrase.stands_for(written)
  claim phrase.size() == written.size
  claim phrase.begins(text) == is_mention(written, text)
}

// A term is never missed where it's written just as it was defined, or with an s or an 's added.
pub proof fn begins_regular_forms(written: [Token], text: [Token]) {
  require 0 < written.size <= text.size
  require every i in 0..written.size {
    is_last = i == written.size - 1
    is_plural =
      is_last and not written[i].key.ends_with("s") and text[i].key == written[i].key + "s"
    (text[i].key == written[i].key or is_plural)
      and text[i].shape == written[i].shape
      and (text[i].is_possessive == written[i].is_possessive or (is_last and text[i].is_possessive))
  }

  claim Phrase.of(written).begins(text)
}

// Nor is one missed where any "and" between its words is written as &, or the other way round.
pub proof fn begins_with_either_and(written: [Token], text: [Token]) {
  require 0 < written.size <= text.size
  require every i in 0..written.size {
    is_swapped =
      0 < i < written.size - 1 and written[i].key is "and" | "&" and text[i].key is "and" | "&"
    (is_swapped or (text[i].key == written[i].key and text[i].shape == written[i].shape))
      and text[i].is_possessive == written[i].is_possessive
  }

  claim Phrase.of(written).begins(text)
}

type Index = Map<Text, List<Size>>

spec fn is_listed(index: Index, spelling: Text, id: Int) -> Bool {
  index.get(spelling) is some(ids) and any listed in ids { listed == id }
}

fn list_under(edit index: Index, spelling: Text, id: Size) {
  claim is_listed(index, spelling, id)
  claim every word: Text, other: Int {
    is_listed(index, word, other)
      == (is_listed(old index, word, other) or (word == spelling and other == id))
  }

  index.get_or_insert(spelling, []).push(id)
}

pub type PhraseBook { pub readonly phrases: List<Phrase> = [], by_first_word: Index = Map() }
  claim every word: Text, id: Int {
    is_listed(@by_first_word, word, id)
      == (0 <= id < @phrases.size and @phrases[id].words[0].spellings.has(word))
  }

pub fn PhraseBook.new() -> PhraseBook { PhraseBook {} }

fn list_under_all(edit index: Index, spellings: [Text], id: Size) {
  claim every word: Text, other: Int {
    is_listed(index, word, other)
      == (is_listed(old index, word, other) or (spellings.has(word) and other == id))
  }

  for spelling in spellings { list_under(edit index, spelling, id) }
}

pub fn PhraseBook.add(edit self, phrase: Phrase) {
  claim @phrases == old @phrases + [phrase]

  list_under_all(edit @by_first_word, phrase.words[0].spellings, @phrases.size)
  @phrases.push(phrase)
}

// Returns the positions in `phrases` of all that the text begins with.
fn PhraseBook.fitting(self, text: [Token]) -> List<Size> {
  claim every id in result { id < @phrases.size and @phrases[id].begins(text) }
  claim every id in 0..@phrases.size {
    if @phrases[id].begins(text) { result.has(id) }
  }

  first = text.first() else return []
  candidates = @by_first_word.get(first.key) else return []
  candidates.filter(id => @phrases[id].begins(text))
}

// Returns the positions in `phrases` of the longest ones that the text begins with. There are
// several if they differ only as Party and Parties do.
pub fn PhraseBook.longest(self, text: [Token]) -> List<Size> {
  claim every id in result { id < @phrases.size and @phrases[id].begins(text) }

  // A phrase never wins where a longer one fits.
  claim every id in result {
    every other in @phrases {
      if other.begins(text) { other.size() <= @phrases[id].size() }
    }
  }

  // A phrase that fits only ever loses to a longer one.
  claim every id in 0..@phrases.size {
    if @phrases[id].begins(text) {
      result.has(id) or (result.size > 0 and @phrases[result[0]].size() > @phrases[id].size())
    }
  }

  fitting = @fitting(text)
  longest = fitting.max_by(id => @phrases[id].size()) else return []
  fitting.filter(id => @phrases[id].size() == @phrases[longest].size())
}
