// Decides whether what somebody wrote on a line stands for an entrant's name.
import unicode

// How well a written name fits an entrant's. A closer fit beats a looser one.
pub table Fit | closeness: Int {
  no_fit      | 0
  abbreviated | 1
  in_full     | 2  // Every word is there, though accents, punctuation or the seed may differ.
  verbatim    | 3  // Only the case may differ. This tells Peña from Pena.
}

type Word = List<Char>

pub fn fit(written: Str, name: Str) -> Fit {
  written_words = words(written)
  name_words = words(name)
  if written_words.is_empty() { return :no_fit }
  if unicode.name_key(written) == unicode.name_key(name) { return :verbatim }
  if written_words == name_words or written_words == without_seed(name) { return :in_full }
  if abbreviates(written_words, name_words) { :abbreviated } else { :no_fit }
}

pub fn is_same(written: Str, name: Str) -> Bool { fit(written, name) is :in_full | :verbatim }

// A placeholder such as "?" or "..." counts as blank.
pub fn is_blank(text: Str) -> Bool { words(text).is_empty() }

// Splits at spaces and punctuation, and drops case, accents and apostrophes.
fn words(text: Str) -> List<Word> {
  var found = List<Word>(), word = List<Char>()
  for c in unicode.nfkd(unicode.fold_full(text)).chars {
    if c is '\u{300}'..='\u{36f}' | '\'' | '’' { continue }
    if not is_separator(c) {
      word.push(c)
    } else if not word.is_empty() {
      found.push(replace(edit word, []))
    }
  }

  if not word.is_empty() { found.push(word) }
  found
}

// Symbols aren't separators, so an entrant can be a flag or an emoji.
fn is_separator(c: Char) -> Bool { c.is_space() or unicode.category(c).label.starts_with("P") }

fn is_number(word: [Char]) -> Bool { word.all(c => c.is_digit()) }

// A seed has one or two digits, and is first, as in "8 Iowa", or last, as in "Iowa (8)".
fn without_seed(name: Str) -> List<Word> {
  var rest = words(name)
  if rest.first() is some(first) and is_seed(first) {
    _ = rest.remove(0)
  } else if name.ends_with(")") and rest.last() is some(last) and is_seed(last) {
    _ = rest.pop()
  }

  rest
}

fn is_seed(word: [Char]) -> Bool { word.size <= 2 and is_number(word) }

// Each written word has to be made of shortened words of the name, in the name's order. Words of
// the name may be left out.
fn abbreviates(written: [Word], name: [Word]) -> Bool {
  var next = 0
  for word in written { next = words_needed(word, name, next) else return false }
  true
}

// Spells `written` with the name's words from `start` on, as "kstate" is spelled with "kansas" and
// "state". Returns the position after the last word that it needs.
fn words_needed(written: [Char], name: [Word], start: Int) -> Int? {
  // The lengths of the prefixes of `written` that the words so far can spell.
  var spelled = Set.of([0])
  for at in start..name.size {
    word = name[at]
    for from in spelled.keys() {
      for to in from + 1..=min(written.size, from + word.size) {
        if shortens(written[from..to], word) { spelled.add(to) }
      }
    }

    if spelled.has(written.size) { return at + 1 }
  }

  none
}

// A word is shortened by cutting off its end, as in "Mich", or by dropping letters from its middle,
// as in "Utd". A number can't be shortened, since Team 1 isn't Team 12.
fn shortens(short: [Char], word: [Char]) -> Bool {
  require 0 < short.size <= word.size

  if is_number(word) { return short == word }
  if short == word[..short.size] { return true }

  keeps_both_ends = short[0] == word[0] and short[short.size - 1] == word[word.size - 1]
  short.size > 1 and keeps_both_ends and is_subsequence(short, word)
}

fn is_subsequence(short: [Char], word: [Char]) -> Bool {
  var matched = 0
  for c in word {
    if matched < short.size and short[matched] == c { matched += 1 }
  }

  matched == short.size
}
