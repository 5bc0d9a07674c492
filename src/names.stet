// Decides whether what somebody wrote on a line stands for an entrant's name.
import text_search
import unicode

// How well a written name fits an entrant's. A closer fit beats a looser one.
pub table Fit | closeness: Int {
  no_fit      | 0
  abbreviated | 1
  in_full     | 2  // Every word is there, though accents, punctuation or the seed may differ.
  verbatim    | 3  // Only the case may differ. This tells Peña from Pena.
}

type Word = List<Char>

// Punctuation may divide two words, as in "St.Louis", or be inside one, as in "N.C.". So a text is
// read both ways.
data Words { split: List<Word> = [], joined: List<Word> = [] }

pub fn fit(written: Str, name: Str) -> Fit {
  written_words = words(written)
  name_words = words(name)
  if written_words.split.is_empty() { return :no_fit }
  if unicode.name_key(written) == unicode.name_key(name) { return :verbatim }
  if written_words.matches(name_words) or written_words.split == without_seed(name) {
    return :in_full
  }

  if written_words.is_short_for(name_words) { :abbreviated } else { :no_fit }
}

pub fn is_same(written: Str, name: Str) -> Bool { fit(written, name) is :in_full | :verbatim }

// A placeholder such as "?" or "..." counts as blank.
pub fn is_blank(text: Str) -> Bool { words(text).split.is_empty() }

fn words(text: Str) -> Words {
  var found = Words {}, starts_split = true, starts_joined = true
  for c in fold(text) {
    if is_separator(c) {
      starts_split = true
      if c.is_space() { starts_joined = true }
      continue
    }

    if replace(edit starts_split, false) { found.split.push([]) }
    if replace(edit starts_joined, false) { found.joined.push([]) }
    found.split[found.split.size - 1].push(c)
    found.joined[found.joined.size - 1].push(c)
  }

  found
}

fn Words.matches(self, other: Words) -> Bool { @split == other.split or @joined == other.joined }

// Words may always be run together, so the split ones fit only if the joined ones do.
fn Words.is_short_for(self, name: Words) -> Bool {
  abbreviates(@joined, name.split)
    or (name.joined != name.split and abbreviates(@joined, name.joined))
}

// Drops case, accents and apostrophes. A lone ´ goes first, since it decomposes into a space.
fn fold(text: Str) -> List<Char> {
  decomposed = unicode.nfkd(unicode.fold_full(text.replace("´", "")))
  var chars = text_search.fold(decomposed).char_list()
  chars.retain(c => c is not '\u{300}'..='\u{36f}' | '\'' | '’' | '‘' | '`' | 'ʻ' | 'ʼ')
  chars
}

// Symbols aren't separators, so an entrant can be a flag or an emoji. Unicode counts < and > as
// symbols, but here they're brackets or arrowheads.
fn is_separator(c: Char) -> Bool {
  c.is_space() or c is '<' | '>' or unicode.category(c).label.starts_with("P")
}

fn is_number(word: [Char]) -> Bool { word.all(c => c.is_digit()) }

// A seed has one or two digits, and is first, as in "8 Iowa", or last, as in "Iowa (8)".
fn without_seed(name: Str) -> List<Word> {
  var rest = words(name).split
  if rest.first() is some(first) and is_seed(first) {
    _ = rest.remove(0)
  } else if name.ends_with(")") and rest.last() is some(last) and is_seed(last) {
    _ = rest.pop()
  }

  rest
}

fn is_seed(word: [Char]) -> Bool { word.size <= 2 and is_number(word) }

// Each written word has to be made of shortened words of the name, in the name's order. Words of
// the name may be left out.
fn abbreviates(written: [Word], name: [Word]) -> Bool {
  var next = 0
  for word in written { next = words_needed(word, name, next) else return false }
  true
}

// Spells `written` with the name's words from `start` on, as "kstate" is spelled with "kansas" and
// "state". Returns the position after the last word that it needs.
fn words_needed(written: [Char], name: [Word], start: Int) -> Int? {
  // The lengths of the prefixes of `written` that the words so far can spell.
  var spelled = Set.of([0])
  for at in start..name.size {
    word = name[at]
    for from in spelled.keys() {
      for to in from + 1..=min(written.size, from + word.size) {
        if shortens(written[from..to], word) { spelled.add(to) }
      }
    }

    if spelled.has(written.size) { return at + 1 }
  }

  none
}

// A word is shortened by cutting off its end, as in "Mich", or by dropping letters from its middle,
// as in "Utd". A number can't be shortened, since Team 1 isn't Team 12.
fn shortens(short: [Char], word: [Char]) -> Bool {
  require 0 < short.size <= word.size

  if short[0] != word[0] { return false }

  is_contraction = short[short.size - 1] == word[word.size - 1] and is_subsequence(short, word)
  (short == word[..short.size] or is_contraction) and is_subsequence(numbers(short), numbers(word))
}

fn numbers(word: [Char]) -> List<[Char]> {
  word.split_where(c => not c.is_digit()).filter(digits => not digits.is_empty())
}

fn is_subsequence<T: Equal>(part: [T], whole: [T]) -> Bool {
  var matched = 0
  for item in whole {
    if matched < part.size and part[matched] == item { matched += 1 }
  }

  matched == part.size
}
