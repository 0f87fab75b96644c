// The search helper: a child process that holds one index, under one set of rules. It reads an
// order from each line of its input, and writes one reply to each, in the same order.
import io
import json { Json }
import ./changes { Change }
import ./graves { Edit, Grave, Mark, Name, SavedSearch }
import ./index { Index }
import ./rules

pub type Order =
  | begin(rules: Text, position: Int)
  | load(List<Frozen<Grave>>)
  | apply(List<Edit>)
  | search(Name)
  | audit(List<SavedSearch>)
  | compare(new_rules: Text, other_names: List<Name>)

pub type Answer =
  | done
  | found(List<Grave>)
  | audited(Map<SavedSearch, Bool>)
  | compared(List<Change>)

// Returns whether this is the kind of answer that `order` asks for, and leaves out no saved search.
pub fn Answer.fits(self, order: Order) -> Bool {
  match order {
    :begin(_, _) | :load(_) | :apply(_) => self is :done
    :search(_) => self is :found(_)
    :audit(searches) => self is :audited(found) and searches.all(search => found.has(search))
    :compare(_, _) => self is :compared(_)
  }
}

// `mark` is how far the index has come once the order is carried out.
pub data Reply { mark: Mark, answer: Answer }

pub Order is Json
pub Reply is Json

pub type Helper { index: Index }

pub fn Helper.new() -> Helper { Helper { index: Index.new(rules.Rules.new(), 0) } }

pub fn Helper.obey(edit self, order: Order) -> Reply {
  var answer = Answer.done
  match order {
    :begin(source, position) => @index = Index.new(rules.parse(source), position)
    :load(graves) => for grave in graves { @index.load(grave.value) }
    :apply(edits) => for change in edits { @index.apply(change) }
    :search(name) => answer = :found(@index.search(name))
    :audit(searches) => {
      answer = :audited(Map.of(searches, each => (each, @index.finds(each.name, each.grave))))
    }
    :compare(source, names) =>
      answer = :compared(changes.compare(@index, rules.parse(source), names))
  }

  Reply { mark: @index.mark(), answer }
}

// Returns when the daemon closes the input.
pub fn run() {
  var helper = Helper.new()
  io.each_stdin_line(line => {
    reply = helper.obey(json.decode_strict<Order>(line))
    io.write_stdout("{json.encode(reply)}\n")
  })
}
