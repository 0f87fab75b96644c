// Names and rules for generated tests, with accents, several words and patterns that compete. The
// plain way to find their keys follows README.md, and uses neither the program nor std's Unicode.
import ./graves { Name }
import ./samples { Matcher, plain_spelling }

// There are few, so that patterns often overlap. The bytes of ś and ż begin alike.
pub table Letter | typed: Str {
  s              | "s"
  z              | "z"
  capital_z      | "Z"
  s_acute        | "ś"
  capital_acute  | "Ś"
  two_part       | "s\u{301}"
  z_dot          | "ż"
}

pub table Gap | typed: Str {
  space       | " "
  hyphen      | "-"
  both        | " - "
  tab         | "\t"
  new_line    | "\n"
  no_break    | "\u{a0}"
  en_dash     | " – "
}

pub type Word = List<Letter> where 1 <= it.size <= 4
pub type Letters = List<Letter> where it.size <= 2
pub type MoreWords = List<(Gap, Word)> where it.size <= 2

pub data SampleName { first: Word, more: MoreWords }
pub data Pattern { at_start: Bool, first: Letter, rest: Letters, at_end: Bool }
pub data Line { pattern: Pattern, other: Pattern?, replacement: Letters }

pub type Lines = List<Line> where it.size <= 6
pub data SampleRules { lines: Lines }

fn spell(letters: [Letter]) -> Text { letters.map(letter => letter.typed).join("") }

pub fn SampleName.text(self) -> Name {
  Name(spell(@first) + @more.map(((gap, word)) => gap.typed + spell(word)).join(""))
}

fn Pattern.text(self) -> Text { @first.typed + spell(@rest) }

fn Line.patterns(self) -> List<Pattern> {
  if @other is some(other) { [@pattern, other] } else { [@pattern] }
}

pub fn SampleRules.source(self) -> Text {
  @lines
    .map(line => {
      patterns = line.patterns().map(each => {
        "{if each.at_start { "^" } else { "" }}{each.text()}{if each.at_end { "$" } else { "" }}"
      })

      "{patterns.join(", ")} -> {spell(line.replacement)}\n"
    })
    .join("")
}

pub fn SampleRules.key(self, name: Str) -> Text {
  spaced = plain_spelling(name).replace("-", " ").replace("–", " ").replace("\u{a0}", " ")
  spaced.words().map(word => @rewrite(word, true)).filter(word => word != "").join(" ")
}

// Rewrites what's left of a word.
fn SampleRules.rewrite(self, rest: Str, is_start: Bool) -> Text {
  letter = rest.char_list().first() else return ""
  var size = 0, written = "{letter}"
  for line in @lines {
    for pattern in line.patterns() {
      text = plain_spelling(pattern.text())
      fits = if pattern.at_end { rest == text } else { rest.starts_with(text) }
      if fits and (is_start or not pattern.at_start) and text.size > size {
        (size, written) = (text.size, plain_spelling(spell(line.replacement)))
      }
    }
  }

  written + @rewrite(rest[max(size, letter.utf8_size())..], false)
}

pub SampleRules is Matcher {
  fn matches(self, a: Str, b: Str) -> Bool { @key(a) == @key(b) }
}
