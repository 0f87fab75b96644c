import ./samples { polish_rules }
import ./spellings { SampleName, SampleRules }

fn key_by(source: Str, name: Str) -> Text { parse(source).key(name).utf8_lossy() }

test "case, outer spaces and the way an accent was typed never matter" {
  expect key_by("", " ŻÓŁW ") == "żółw"
  expect key_by("ó -> u", "Go\u{301}ra") == "gura"
  expect key_by("O\u{301} -> U", "Góra") == "gura"
}

test "a name that's carved in capitals matches, even if they're spelled differently" {
  expect key_by("", "WEISS") == key_by("", "Weiß")
  expect key_by("ß -> s", "GROSSMANN") == key_by("ß -> s", "Großmann")
  expect key_by("ΑΣ -> α", "Βασος") == key_by("", "ΒΑΟΣ")
}

test "the longest pattern wins, and then the earliest rule" {
  expect key_by("s -> 1\nsz -> 2\nsz -> 3", "szsa") == "21a"
}

test "what a rule writes isn't rewritten" {
  expect key_by("a -> aa\naa -> b\nb -> c", "ab") == "aac"
}

test "a mark ties a pattern to the start or the end of each word" {
  expect key_by("^a -> 1\na$ -> 2", "aaa") == "1a2"
  expect key_by("ska$ -> ski\n^von$ ->", "von Skalska - Vonska") == "skalski vonski"
}

test "every word of a name has to match" {
  expect key_by("", "Curie") != key_by("", "Skłodowska-Curie")
  expect key_by("", "Nowak Lis") == key_by("", "Nowak-Lis")
  expect key_by("", "Nowak Lis") != key_by("", each("NowakLis", "Lis Nowak"))
}

test "a word processor's dashes and spaces part words too" {
  expect key_by("ska$ -> ski", "Skłodowska–Curie") == key_by("ska$ -> ski", "Skłodowski-Curie")
  expect key_by("^von$ ->", "von\u{a0}Lis") == "lis"
}

test "a rule for one of those, which a journal may have, still parses" {
  expect key_by("–, a\u{a0}b -> x", "a–b") == "a b"
}

// Unicode's White_Space, and the dashes that a keyboard or a word processor makes.
const gaps = "\t\n\u{b}\u{c}\r \u{85}\u{a0}\u{1680}\u{2000}\u{2001}\u{2002}\u{2003}\u{2004}\u{2005}"
  + "\u{2006}\u{2007}\u{2008}\u{2009}\u{200a}\u{2028}\u{2029}\u{202f}\u{205f}\u{3000}"
  + "-\u{2010}\u{2011}\u{2012}\u{2013}\u{2014}\u{2015}\u{fe58}\u{fe63}\u{ff0d}"

test "which gap is typed between two words never matters" (
  sample: SampleRules,
  first: SampleName,
  second: SampleName,
) {
  rules = parse(sample.source())
  for gap in gaps.chars {
    expect rules.key("{first.text()}{gap}{second.text()}")
      == rules.key("{first.text()} {second.text()}")
  }
}

test "comments, blank lines and a Windows editor's marks are skipped" {
  expect key_by("\u{feff}w -> v # German\r\n\r\n# x -> y\r\n", "wx") == "vx"
}

test "a mistake is reported with its line" {
  expect parse("a -> b\n\nsz s") fails BadRule { line_number: 3, mistake: :no_arrow }
  expect parse(each("-> a", "a, -> b", "^$ -> a")) fails BadRule { mistake: :empty_pattern, .. }
  expect parse(each("a b -> c", "a -> b$", "a -> b -> c")) fails BadRule {
    mistake: :stray_mark,
    ..,
  }

  expect parse("a -> {"b".repeat(101)}") fails BadRule { mistake: :too_long, .. }
}

test "a rule that's repeated is kept once" {
  expect parse("a$ -> b\n".repeat(1000) + "a -> c").by_pattern["a".bytes].size == 2
}

test "the longest spellings work" {
  (pattern, replacement) = ("ś".repeat(50), "ż".repeat(50))
  expect key_by("{pattern} -> {replacement}", "a{pattern}ś") == "a{replacement}ś"
}

test "the sample rules match a family, and not its neighbors" {
  rules = parse(polish_rules.utf8_lossy())
  expect rules.key(each("Kowalska", "Kovalsky", "Kowalscy")) == rules.key("Kowalski")
  expect rules.key(each("Schymanski", "Szymańska")) == rules.key("Szymański")
  expect rules.key("Nowakówna") == rules.key("Novak")
  expect rules.key("Kowalczyk") != rules.key("Kowalski")
}

test "any rules that parse give any name a key" (source: Text, name: Text) {
  rules = parse(source) catch _ { return }
  expect rules.key(name) == rules.key(" {name} ")
}

test "a key is what rewriting each word the plain way gives" (
  sample: SampleRules,
  names: List<SampleName>,
) {
  rules = parse(sample.source())
  for name in names {
    expect rules.key(name.text()) == sample.key(name.text()).bytes
  }
}
