// Decides whether what somebody wrote on a line stands for an entrant's name.
import text_search
import unicode

// How well a written name fits an entrant's. A closer fit beats a looser one.
pub table Fit | closeness: Int {
  no_fit      | 0
  abbreviated | 1
  in_full     | 2  // Every word is there, though accents, punctuation or the seed may differ.
  as_spelled  | 3  // Only the case or the seed may differ. This tells Peña from Pena.
  verbatim    | 4  // Only the case may differ. This tells 12 Monkeys from Monkeys.
}

type Word = List<Char>

// Punctuation may divide two words, as in "St.Louis", or be inside one, as in "N.C.". So a text is
// read both ways.
data Words { split: List<Word> = [], joined: List<Word> = [] }

// Either name may have a seed that the other lacks, or has in another place.
pub fn fit(written: Str, name: Str) -> Fit {
  whole = compare(written, name)
  if whole == :as_spelled { return :verbatim }

  (written_seed, name_seed) = (split_seed(written), split_seed(name))
  var best = whole
  if name_seed is some(entrant) { best = closer(best, compare(written, entrant.name)) }
  pick = written_seed else return best
  if name_seed is some(entrant) and entrant.seed == pick.seed {
    return closer(best, compare(pick.name, entrant.name))
  }

  // The number may be no seed, and "12 M" isn't short for Matrix. So the rest has to be whole.
  rest = compare(pick.name, name)
  if rest == :abbreviated { best } else { closer(best, rest) }
}

fn closer(a: Fit, b: Fit) -> Fit {
  if a.closeness < b.closeness { b } else { a }
}

// Takes a seed for a word like any other.
fn compare(written: Str, name: Str) -> Fit {
  written_words = words(written)
  if written_words.split.is_empty() { return :no_fit }
  if unicode.name_key(written) == unicode.name_key(name) { return :as_spelled }

  name_words = words(name)
  if written_words.matches(name_words) { return :in_full }
  if written_words.is_short_for(name_words) { :abbreviated } else { :no_fit }
}

pub fn is_same(written: Str, name: Str) -> Bool {
  fit(written, name) is :in_full | :as_spelled | :verbatim
}

// A nickname has to be written whole. A seed can go with it, unless the entrant's `name` has
// another.
pub fn is_nickname(written: Str, nickname: Str, name: Str) -> Bool {
  if is_whole(written, nickname) { return true }

  pick = split_seed(written) else return false
  if split_seed(name) is some(entrant) and entrant.seed != pick.seed { return false }
  is_whole(pick.name, nickname)
}

fn is_whole(written: Str, name: Str) -> Bool { compare(written, name) is :in_full | :as_spelled }

// Two names that are the same have the same letters, once the right seeds are dropped.
pub fn letters(text: Str) -> Text {
  var found = ""
  for word in words(text).split {
    for c in word { found.push_char(c) }
  }

  found
}

// A placeholder such as "?" or "..." counts as blank.
pub fn is_blank(text: Str) -> Bool { words(text).split.is_empty() }

fn words(text: Str) -> Words {
  var found = Words {}, starts_split = true, starts_joined = true
  chars = fold(text)
  for at, c in chars {
    is_suffix =
      c == '#' and not starts_split and (chars[at - 1] == '#' or is_hash_suffix(chars[at..]))
    if is_separator(c) and not is_suffix {
      starts_split = true
      if c.is_space() { starts_joined = true }
      continue
    }

    if replace(edit starts_split, false) { found.split.push([]) }
    if replace(edit starts_joined, false) { found.joined.push([]) }
    found.split[found.split.size - 1].push(c)
    found.joined[found.joined.size - 1].push(c)
  }

  found
}

fn Words.matches(self, other: Words) -> Bool { @split == other.split or @joined == other.joined }

// Words may always be run together, so the split ones fit only if the joined ones do.
fn Words.is_short_for(self, name: Words) -> Bool {
  abbreviates(@joined, name.split)
    or (name.joined != name.split and abbreviates(@joined, name.joined))
}

// Drops case, accents and apostrophes. A lone ´ goes first, since it decomposes into a space.
fn fold(text: Str) -> List<Char> {
  decomposed = unicode.nfkd(unicode.fold_full(text.replace("´", "")))
  var chars = text_search.fold(decomposed).char_list()
  chars.retain(c => c is not '\u{300}'..='\u{36f}' | '\'' | '’' | '‘' | '`' | 'ʻ' | 'ʼ')
  chars
}

// Symbols aren't separators, so an entrant can be a flag or an emoji. Unicode counts < and > as
// symbols, but here they're brackets or arrowheads.
fn is_separator(c: Char) -> Bool {
  c.is_space() or c is '<' | '>' or unicode.category(c).label.starts_with("P")
}

// A # is part of the word that it ends, as in C#, and so are several. `rest` is what follows a
// word.
fn is_hash_suffix(rest: [Char]) -> Bool {
  rest.first() == '#' and is_separator(rest.first_where(c => c != '#') else ' ')
}

pub fn without_seed(text: Str) -> Str { split_seed(text)?.name else text }

pub fn seed_of(name: Str) -> Int? { (try split_seed(name)).seed.parse_digits(10) }

// Whether a text is only what could be a seed, as "16" and "(8)" are.
pub fn is_lone_number(text: Str) -> Bool {
  split_number(text) is some((_, after)) and after.chars.all(is_separator)
}

data Seeded { seed: Str, name: Str }

// A seed has one or two digits, and is first, as in "8 Iowa", or last, as in "Iowa (8)".
fn split_seed(text: Str) -> Seeded? { leading_seed(text) else trailing_seed(text) }

fn leading_seed(text: Str) -> Seeded? {
  (seed, after) = try split_number(text)
  (next, _) = try after.decode_char(0)
  if not is_separator(next) { return none }

  (_, name) = unicode.split_prefix_where(after, c => is_separator(c) and not c.is_space())
  Seeded { seed, name }
}

fn trailing_seed(text: Str) -> Seeded? {
  (name, inside) = (try text.strip_suffix(")")).cut_last('(')
  (seed, after) = try split_number(try inside)
  if after.chars.all(is_separator) { Seeded { seed, name } } else { none }
}

// Returns the digits that a text starts with, after any punctuation, if they could be a seed. The
// rest comes second.
fn split_number(text: Str) -> (Str, Str)? {
  (_, start) = unicode.split_prefix_where(text, is_separator)
  (digits, after) = unicode.split_prefix_where(start, c => c.is_digit())
  if 1 <= digits.size <= 2 and not is_hash_suffix(after.char_list()) {
    (digits, after)
  } else {
    none
  }
}

// Each written word has to be made of shortened words of the name, in the name's order. Words of
// the name may be left out.
fn abbreviates(written: [Word], name: [Word]) -> Bool {
  var next = 0
  for word in written { next = words_needed(word, name, next) else return false }
  true
}

// Spells `written` with the name's words from `start` on, as "kstate" is spelled with "kansas" and
// "state". Returns the position after the last word that it needs.
fn words_needed(written: [Char], name: [Word], start: Int) -> Int? {
  // The lengths of the prefixes of `written` that the words so far can spell.
  var spelled = Set.of([0])
  for at in start..name.size {
    word = name[at]
    for from in spelled.keys() {
      for to in from + 1..=min(written.size, from + word.size) {
        if shortens(written[from..to], word) { spelled.add(to) }
      }
    }

    if spelled.has(written.size) { return at + 1 }
  }

  none
}

// A word is shortened by cutting off its end, as in "Mich", or by dropping letters from its middle,
// as in "Utd". A number can't be shortened, since Team 1 isn't Team 12.
fn shortens(short: [Char], word: [Char]) -> Bool {
  require 0 < short.size <= word.size

  if short[0] != word[0] { return false }

  is_short_form = short == word[..short.size]
    or (short[short.size - 1] == word[word.size - 1] and is_subsequence(short, word))
  is_short_form
    and (not short.any(c => c.is_digit()) or is_subsequence(numbers(short), numbers(word)))
}

fn numbers(word: [Char]) -> List<[Char]> {
  word.split_where(c => not c.is_digit()).filter(digits => not digits.is_empty())
}

fn is_subsequence<T: Equal>(part: [T], whole: [T]) -> Bool {
  var matched = 0
  for item in whole {
    if matched < part.size and part[matched] == item { matched += 1 }
  }

  matched == part.size
}
