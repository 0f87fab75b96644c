// Works out which names gain or lose matches when the rules change.
//
// The names that have one key are a family, and those that share both their old and their new key
// are a group. A name gains the rest of its new family, and loses the rest of its old one. Counting
// by family and by group keeps the work linear, even under rules that make every name match.
import json { Json }
import ./graves { Grave, Id, Name }
import ./rules { Key, Rules }

const max_examples = 5

// A number of graves, with the first few of their surnames in sorted order.
pub data Matches { graves: Int, examples: List<Text> }

// What a search for `name` now finds and didn't, and what it found and now doesn't.
pub data Change is Json { name: Text, gained: Matches, lost: Matches }

// `keys` is the name's key before and after the change.
type Spelling { name: Text, graves: Int, keys: (Key, Key) }

type Group { graves: Int = 0, names: Int = 0 }

// `examples` has the first few names of each group, so it's quick to skip any one group's.
type Family { graves: Int = 0, examples: List<Size> = [] }

// Covers the surname of each grave, and `other_names`. Returns them in plain form, sorted.
pub fn compare(
  graves: Map<Id, Grave>,
  old_rules: Rules,
  new_rules: Rules,
  other_names: [Name],
) -> List<Change> {
  spellings = list_spellings(graves, old_rules, new_rules, other_names)
  var groups = Map<(Key, Key), Group>(), before = Map<Key, Family>(), after = Map<Key, Family>()
  for at, spelling in spellings {
    edit group = groups.get_or_insert(spelling.keys, Group {})
    edit old_family = before.get_or_insert(spelling.keys.0, Family {})
    edit new_family = after.get_or_insert(spelling.keys.1, Family {})
    group.graves += spelling.graves
    old_family.graves += spelling.graves
    new_family.graves += spelling.graves
    if spelling.graves > 0 and group.names < max_examples {
      group.names += 1
      old_family.examples.push(at)
      new_family.examples.push(at)
    }
  }

  spellings.filter_map(spelling => {
    group = groups[spelling.keys]
    gained = after[spelling.keys.1].outside(group, spelling, spellings)
    lost = before[spelling.keys.0].outside(group, spelling, spellings)
    if gained.graves == 0 and lost.graves == 0 { return none }
    Change { name: spelling.name, gained, lost }
  })
}

fn list_spellings(
  graves: Map<Id, Grave>,
  old_rules: Rules,
  new_rules: Rules,
  other_names: [Name],
) -> List<Spelling> {
  var counts = Map<Text, Int>()
  for name in other_names { counts[rules.plain_form(name)] = 0 }
  for _, grave in graves { counts.increment(rules.plain_form(grave.surname)) }

  var spellings = counts.map((name, count) => {
    Spelling { name, graves: count, keys: (old_rules.key(name), new_rules.key(name)) }
  })

  spellings.sort_by(spelling => spelling.name[..])
  spellings
}

// Returns the part of this family that isn't in the group of `member`.
fn Family.outside(self, group: Group, member: Spelling, spellings: [Spelling]) -> Matches {
  var examples = List<Text>()
  for at in @examples {
    if examples.size == max_examples { break }
    if spellings[at].keys != member.keys { examples.push(spellings[at].name) }
  }

  Matches { graves: @graves - group.graves, examples }
}
