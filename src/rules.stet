// The rules that match spelling variants. They rewrite a surname to a key, and two surnames match
// if they have the same key. A rules file has lines such as these:
//
//     sz, ś -> s          # anywhere in a word
//     ski$, ska$ -> ski   # at its end
//     ^von$ ->            # the whole word, which is dropped
import unicode

// A name is rewritten in one pass, so with this limit no rule can make a key or its cost explode.
const max_spelling_bytes = 100

// A pattern with another space or dash never matches. It isn't refused, since the rules in a
// journal always have to parse.
const reserved = ascii_set(" \t-^$,>")

type Spelling = Text where it.size <= max_spelling_bytes
type Rule { at_start: Bool, at_end: Bool, replacement: Spelling }

pub type Rules { by_pattern: Map<List<u8>, List<Rule>>, longest_pattern: Size }

pub table Mistake | message: LogLine {
  no_arrow        | "expected PATTERN -> REPLACEMENT"
  empty_pattern   | "a pattern is empty"
  stray_mark      | "a spelling can't contain a space or any of - ^ $ , >"
  too_long        | "a spelling is over 100 bytes"
}

pub data BadRule { line_number: Int, mistake: Mistake }

pub BadRule is Shown {
  fn text(self) -> LogLine { "line {@line_number} of the rules: {@mistake.message}" }
}

// Returns the one form of a name that's the same whatever its case, its outer spaces and the way
// that its accents were typed.
pub fn plain_form(name: Str) -> Text { unicode.name_key(name) }

// With no rules, a name only matches its own spelling.
pub fn Rules.new() -> Rules { Rules { by_pattern: Map(), longest_pattern: 0 } }

pub fn parse(source: Str) -> Rules {
  var rules = Rules.new()
  for index, text in uncommented_lines(source) {
    if text.is_blank() { continue }
    rules.add_line(text) catch mistake { fail BadRule { line_number: index + 1, mistake } }
  }

  rules
}

// Returns whether it has nothing but blank lines and comments.
pub fn is_empty(source: Str) -> Bool { uncommented_lines(source).all(text => text.is_blank()) }

fn uncommented_lines(source: Str) -> List<Str> {
  source.trim_prefix("\u{feff}").lines().map(line => line.cut('#').0)
}

fn Rules.add_line(edit self, line: Str) {
  (patterns, some(after_arrow)) = line.cut_text("->") else fail Mistake.no_arrow
  replacement = parse_spelling(after_arrow)
  for written in patterns.split(',') {
    marked = unicode.trim(written)
    pattern = parse_spelling(marked.trim_prefix("^").trim_suffix("$"))
    if pattern.is_empty() { fail Mistake.empty_pattern }
    rule = Rule { at_start: marked.starts_with("^"), at_end: marked.ends_with("$"), replacement }
    @longest_pattern = max(@longest_pattern, pattern.size)

    // A repeat could never win, and would only slow down every name.
    edit rivals = @by_pattern.get_or_insert(copy pattern.bytes, [])
    if not rivals.any(each => each.at_start == rule.at_start and each.at_end == rule.at_end) {
      rivals.push(rule)
    }
  }
}

fn parse_spelling(text: Str) -> Spelling {
  spelling = plain_form(text)
  if spelling.find_in(reserved) is not none { fail Mistake.stray_mark }
  Spelling.of(spelling) else fail Mistake.too_long
}

pub type Key = List<u8>

// Each word of a name such as "Skłodowska-Curie" is rewritten by itself.
pub fn Rules.key(self, name: Str) -> Key {
  plain = plain_form(name)
  var key = List<u8>()
  for word in unicode.split_where(plain, is_word_break) {
    rewritten = @rewrite(word)
    if not key.is_empty() and not rewritten.is_empty() { key.push(' ') }
    key.extend(rewritten)
  }

  key
}

fn is_word_break(c: Char) -> Bool { c.is_space() or unicode.category(c) is :dash_punctuation }

// What a rule writes isn't rewritten again. Patterns are whole characters, so going a byte at a
// time never matches inside one.
fn Rules.rewrite(self, word: [u8]) -> List<u8> {
  var rewritten = List<u8>(), at = 0
  while at < word.size {
    if @rule_at(word, at) is some((end, replacement)) {
      rewritten.extend(replacement)
      at = end
    } else {
      rewritten.push(word[at])
      at += 1
    }
  }

  rewritten
}

// The longest pattern wins, and then the earliest rule. Returns where it ends, and what to write.
fn Rules.rule_at(self, word: [u8], at: Size) -> (Size, Str)? {
  for end in reverse at + 1..=min(at + @longest_pattern, word.size) {
    for rule in @by_pattern.get(word[at..end]) else continue {
      if (at == 0 or not rule.at_start) and (end == word.size or not rule.at_end) {
        return (end, rule.replacement)
      }
    }
  }

  none
}
