import ./index { Index }
import ./rules
import ./samples { Cemetery, RuleSet, SampleEdit, Surname, grave }
import ./spellings { SampleName, SampleRules }

type FewNames = List<SampleName> where it.size <= 4

const nothing = Matches { graves: 0, examples: [] }

fn compare_names(surnames: [Name], before: Str, after: Str, saved: [Name] = []) -> List<Change> {
  var graves = Map<Id, Grave>()
  for at, name in surnames { graves["{at}"] = grave("{at}", name) }
  compare(graves, rules.parse(before), rules.parse(after), saved)
}

test "one name can both gain and lose, and a name that's untouched is left out" {
  names: List<Name> = ["Kowalski", "Kovalski", "KOVALSKI", "Kowalska", "Lis"]
  kowalski = Matches { graves: 1, examples: ["kowalski"] }
  expect compare_names(names, "w -> v", "ska$ -> ski") == [
    Change { name: "kovalski", gained: nothing, lost: kowalski },
    Change { name: "kowalska", gained: kowalski, lost: nothing },
    Change {
      name: "kowalski",
      gained: Matches { graves: 1, examples: ["kowalska"] },
      lost: Matches { graves: 2, examples: ["kovalski"] },
    },
  ]
}

test "every grave is counted, but only five names are given" {
  names = List.filled_by(20, n => Name("{if n < 10 { "a" } else { "b" }}{n % 10}"))
  no_digits = "0, 1, 2, 3, 4, 5, 6, 7, 8, 9 ->"
  changes = compare_names(names, no_digits, "{no_digits}\nb -> a")
  expect changes.size == 20
  expect changes[7].gained == Matches { graves: 10, examples: ["b0", "b1", "b2", "b3", "b4"] }
}

test "the report is what searching for each name under both rules shows" (
  before: RuleSet,
  after: RuleSet,
  edits: List<SampleEdit>,
  saved: Surname,
) {
  var index = Index.new(rules.parse(before.source), 0), model = Cemetery.new()
  for sample in edits {
    index.apply(sample.to_edit())
    model.apply(sample.to_edit())
  }

  expected = model.report(before, after, [saved.text])
  expect compare(index.graves, index.rules, rules.parse(after.source), [saved.text]) == expected
}

// With this many short names, rules often give one of them more than five to gain or lose.
const short_names: List<Name> = [
  "zs", "Ś", "żż", "ss", "z", "śz", "sż", "S", "zz", "ż", "sz", "śś", "ś", "żs", "z-s", "Z S",
]

test "the same, with accents, several words, competing rules and more than five examples" (
  before: SampleRules,
  after: SampleRules,
  surnames: FewNames,
  saved: FewNames,
) {
  names = short_names + surnames.map(name => name.text())
  var model = Cemetery.new()
  for at, name in names { model.apply(:put(grave("{at}", name))) }

  saved_names = saved.map(name => name.text())
  expect compare_names(names, before.source(), after.source(), saved_names)
    == model.report(before, after, saved_names)
}

test "a name's plain form has the same key as the name" (name: Text) {
  expect Rules.new().key(rules.plain_form(name)) == Rules.new().key(name)
}
