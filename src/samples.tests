// A few ids, names and rules for generated tests, so that their steps often meet.
import ./changes { Change, Matches }
import ./graves { Edit, Grave, Id, Name }

pub const sample_graves: [u8] = embed "../sample/graves.csv"
pub const polish_rules: [u8] = embed "../sample/polish.rules"

pub table Plot | id: Id {
  first        | "a"
  second       | "b"
  third        | "c"
  fourth       | "d"
}

pub table Surname | text: Name {
  kowalski        | "Kowalski"
  shouted         | "KOWALSKI"
  kowalska        | "Kowalska"
  kovalski        | "Kovalski"
  nowak           | "Nowak"
}

pub table RuleSet | source: Str {
  exact           | ""
  gender          | "ska$ -> ski"
  german          | "w -> v"
  both            | "ska$ -> ski\nw -> v"
}

pub type SampleEdit = put(Plot, Surname) | remove(Plot)

pub fn SampleEdit.to_edit(self) -> Edit {
  match self {
    :put(plot, surname) => put(plot.id, surname.text)
    :remove(plot) => :remove(plot.id)
  }
}

pub fn grave(id: Id, surname: Name) -> Grave { Grave { id, surname, details: "" } }

pub fn put(id: Id, surname: Name, details: Str = "") -> Edit {
  :put(Grave { id, surname, details })
}

// The plain way to match, which knows nothing of the program's rules.
pub trait Matcher { matches(self, a: Str, b: Str) -> Bool }

pub RuleSet is Matcher {
  fn matches(self, a: Str, b: Str) -> Bool { @simplify(a) == @simplify(b) }
}

// This knows only the letters that samples use.
pub fn plain_spelling(name: Str) -> Text {
  name.trim().lower_ascii().replace("Ś", "ś").replace("s\u{301}", "ś")
}

fn RuleSet.simplify(self, name: Str) -> Text {
  var simple = name.lower_ascii()
  if self is :gender | :both { simple = simple.replace("ska", "ski") }
  if self is :german | :both { simple = simple.replace("w", "v") }
  simple
}

// The plain way to keep graves: a list that's scanned.
pub type Cemetery { pub readonly graves: List<Grave> = [] }

pub fn Cemetery.new() -> Cemetery { Cemetery {} }

pub fn Cemetery.has(self, id: Id) -> Bool { @graves.any(each => each.id == id) }

pub fn Cemetery.apply(edit self, change: Edit) {
  match change {
    :put(new) => @graves = @graves.filter(each => each.id != new.id) + [new]
    :remove(id) => @graves.retain(each => each.id != id)
  }
}

pub fn Cemetery.search(self, rules: any Matcher, name: Str) -> List<Grave> {
  @graves.filter(each => rules.matches(each.surname, name)).sorted_by(each => each.id[..])
}

// The plain way to report: search for each name under both sets of rules.
pub fn Cemetery.report(
  self,
  before: any Matcher,
  after: any Matcher,
  saved: [Name],
) -> List<Change> {
  names = Set.of((@graves.map(each => each.surname) + saved).map(plain_spelling))
  names.keys().sorted().filter_map(name => {
    (was, now) = (@search(before, name), @search(after, name))
    if was == now { return none }
    Change { name, gained: only_in(now, was), lost: only_in(was, now) }
  })
}

fn only_in(these: [Grave], those: [Grave]) -> Matches {
  extra = these.filter(each => not those.has(each))
  names = Set.of(extra.map(each => plain_spelling(each.surname)))
  Matches { graves: extra.size, examples: names.keys().sorted().first_items(5) }
}
