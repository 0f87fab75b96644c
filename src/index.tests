import ./rules
import ./samples { Cemetery, Plot, RuleSet, SampleEdit, Surname, grave, put }
import ./spellings { SampleName, SampleRules }

test "a snapshot adds records, and only edits move the position" {
  var index = Index.new(rules.parse(""), 7)
  index.load(grave("a", "Nowak"))
  expect index.mark() == Mark { position: 7, records: 1 }
  index.apply(put("a", "Novak"))
  expect index.mark() == Mark { position: 8, records: 1 }
  expect index.search("Nowak") == [] and index.search("novak") == [grave("a", "Novak")]
}

test "a search finds what a scan of every grave does" (set: RuleSet, edits: List<SampleEdit>) {
  var index = Index.new(rules.parse(set.source), 0), model = Cemetery.new()
  for sample in edits {
    index.apply(sample.to_edit())
    model.apply(sample.to_edit())
    for name in Surname.all {
      expect index.search(name.text) == model.search(set, name.text)
    }
  }

  expect index.mark() == Mark { position: edits.size, records: model.graves.size }
}

test "the same, with accents, several words and competing rules" (
  sample: SampleRules,
  puts: List<(Plot, SampleName)>,
) {
  var index = Index.new(rules.parse(sample.source()), 0), model = Cemetery.new()
  for (plot, name) in puts {
    index.apply(put(plot.id, name.text()))
    model.apply(put(plot.id, name.text()))
  }

  for (_, name) in puts {
    expect index.search(name.text()) == model.search(sample, name.text())
  }
}
