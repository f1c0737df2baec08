// Capitalized phrases that aren't terms, because they're the names of things.
import ./contract { Contract }
import ./english
import ./labels
import ./phrases { Phrase, PhraseBook }
import ./tokens { Span, Token, key_at }

const well_known = """
  January, February, March, April, May, June, July, August, September, October, November, December,
  Monday, Tuesday, Wednesday, Thursday, Friday, Saturday, Sunday, Christmas Day, Easter,
  England, Wales, Scotland, Ireland, Northern Ireland, Great Britain, United Kingdom, London,
  United States, America, California, Delaware, Illinois, Massachusetts, New York, Texas, Washington,
  Australia, Canada, China, France, Germany, India, Japan, Netherlands, New Zealand, Singapore,
  Switzerland, Europe, European Union, European Economic Area, English, French, German, Spanish,
  Dollar, Euro, Pound, Sterling, Internet, UK, US, USA, EU, EEA, EUR, GBP, USD, GMT, UTC, CET
  """

const company_endings =
  english.word_set("limited ltd inc incorporated llc llp plc corp corporation gmbh pty")

const address_endings = english.word_set("street road avenue lane boulevard square")
const law_endings = english.word_set("act code directive order regulation regulations rules")
const honorifics = english.word_set("mr mrs ms dr")

pub type Names { book: PhraseBook }

fn Names.add(edit self, written: [Token]) {
  if not written.is_empty() { @book.add(Phrase.of(written)) }
}

// `listed` has the auditor's own names, one on each line. The agreement's title is a name too.
pub fn Names.new(contract: Contract, listed: Str) -> Names {
  var names = Names { book: PhraseBook() }
  for name in well_known.split(',') { names.add(tokens.scan(name)) }
  for name in listed.lines() { names.add(tokens.scan(name)) }

  if contract.files[0].paragraphs.first() is some(first) and first.label is none {
    title = contract.tokens[first.heading.start..first.heading.end]
    if key_at(title, title.size - 1) is "agreement" | "contract" { names.add(title) }
  }

  names
}

// Returns the size of the longest known name that the text begins with, or 0.
pub fn Names.size_at(self, text: [Token]) -> Int {
  @book.phrases[@book.longest(text).first() else return 0].size()
}

// Whether the word after a run makes it a company. Rights are limited too, and papers incorporated.
fn ends_company(text: [Token], at: Int) -> Bool {
  word = text.get(at) else return false
  match word.key {
    "limited" if word.is_lower_word() => false
    "incorporated" if word.is_lower_word() => key_at(text, at + 1) is "under" | "and"
      or (key_at(text, at + 1) == "in" and text.get(at + 2)?.shape == :capital)
    else => company_endings.has(word.key)
  }
}

fn is_year(text: [Token], at: Int) -> Bool {
  text.get(at)?.shape == :number and key_at(text, at).size == 4
}

// Whether a run is one of a kind of thing, as in "any Prohibited Act".
fn is_indefinite(text: [Token], run: Span, is_initial: Bool) -> Bool {
  is_quoted = text.get(run.start - 1)?.kind == :open_quote
  before = if is_quoted { run.start - 2 } else if is_initial { run.start } else { run.start - 1 }

  // A capitalized "Any" is in the run, but so is the first word of the No Surprises Act.
  determiner = if english.determiners.has(key_at(text, before)) { before } else { run.start }
  key_at(text, determiner) is "a" | "an" | "any" | "each" | "no"
}

// Whether a run of capitalized words has the form of a company, an address, a law or a person.
// If it `is_initial`, the word before it may be a heading's.
pub fn has_form_of_name(text: [Token], run: Span, is_initial: Bool = false) -> Bool {
  last = text[run.end - 1].key
  after = if key_at(text, run.end) is "," | "of" { run.end + 1 } else { run.end }
  before = if key_at(text, run.start - 1) == "." { run.start - 2 } else { run.start - 1 }
  is_company = company_endings.has(last) or ends_company(text, after)
  is_act = last == "act"
    and run.size() > 1
    and (not is_indefinite(text, run, is_initial)
      or (key_at(text, run.end) == "(" and is_year(text, run.end + 1)))
  is_law = is_act or (law_endings.has(last) and is_year(text, after))
  is_person = honorifics.has(text[run.start].key) or honorifics.has(key_at(text, before))
  is_company or is_law or is_person or (run.size() > 1 and address_endings.has(last))
}

// Whether a word could be a term all by itself, unlike Schedule, IV, EC1A or You.
pub fn can_stand_alone(word: Token) -> Bool {
  is_code = word.key.char_count() == 1
    or word.key.bytes.any(byte => byte.is_digit() or byte is '.' | '@')
    or (word.shape == :upper and labels.is_roman(word.key))
  not is_code
    and labels.noun_of(word.key) is none
    and not english.common_words.has(word.key)
    and not english.abbreviations.has(word.key)
    and word.key is not "recital" | "recitals"
}

// Whether a run is the full name of the term in the parenthesis after it, as in Acme ("Buyer"), the
// Statement of Work ("SOW") and this Hosting Agreement (the "Agreement").
pub fn is_full_name(text: [Token], run: Span, term: Span) -> Bool {
  words = text[run.start..run.end]
  short = text[term.start..term.end]
  is_acronym =
    short[0].shape == :upper and short[0].key.first_chars(1) == words[0].key.first_chars(1)
  last = words[words.size - 1].key
  if is_acronym or last == short[short.size - 1].key { return true }

  // Any other phrase with "the", or in the plural, is more likely a term that nobody defined.
  if english.determiners.has(key_at(text, run.start - 1)) { return false }
  not last.ends_with("s") or short[0].key == words[0].key
}
