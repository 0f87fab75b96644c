// The search helper: a child process that holds one index, under one set of rules. It reads an
// order from each line of its input, and writes one reply to each, in the same order.
import io
import json { Json }
import streams
import system
import ./changes { Change }
import ./graves { Edit, Grave, Id, Mark, Name, SavedSearch, after_edits }
import ./index { Index }
import ./rules

pub type Order =
  | begin(rules: Text, position: Int)
  | load(List<Frozen<Grave>>)
  | apply(List<Edit>)
  | search(Name)
  | audit(List<SavedSearch>)
  | compare(OtherRules, other_names: List<Name>)

// A report compares the helper's own rules with others. A trial's helper has the new ones, so it's
// sent the old. After a switch it's the other way round.
pub type OtherRules = old_rules(Text) | new_rules(Text)

pub type Answer =
  | done
  | found(List<Grave>)
  | audited(Map<SavedSearch, Bool>)
  | compared(List<Change>)

// Returns whether this is the kind of answer that `order` asks for, and leaves out no saved search.
pub fn Answer.fits(self, order: Order) -> Bool {
  match order {
    :begin(_, _) | :load(_) | :apply(_) => self is :done
    :search(_) => self is :found(_)
    :audit(searches) => self is :audited(found) and searches.all(search => found.has(search))
    :compare(_, _) => self is :compared(_)
  }
}

// `mark` is how far the index has come once the order is carried out.
pub data Reply { mark: Mark, answer: Answer }

pub Order is Json
pub Reply is Json

// Nothing is lost in the pipes.
claim every order: Order { json.spells(json.encode(order), order) }
claim every reply: Reply { json.spells(json.encode(reply), reply) }

// The grave with this id in a helper that has obeyed these orders.
pub spec fn after_orders(id: Id, orders: [Order]) -> Grave? {
  last = orders.last() else return none
  before = after_orders(id, orders[..orders.size - 1])
  match last {
    :begin(_, _) => none
    :load(graves) => after_load(before, id, graves)
    :apply(edits) => after_edits(before, id, edits)
    :search(_) | :audit(_) | :compare(_, _) => before
  }
}

pub spec fn after_load(before: Grave?, id: Id, graves: [Frozen<Grave>]) -> Grave? {
  last = graves.last() else return before
  if last.id == id { last.value } else { after_load(before, id, graves[..graves.size - 1]) }
}

pub type Helper {
  pub readonly index: Index,
  // Every order that it has obeyed.
  pub readonly orders: ProofOnly<List<Order>> = proof_only([]),
}
  claim every id: Id { @index.graves.get(id) == after_orders(id, @orders) }

pub fn Helper.new() -> Helper { Helper { index: Index.new(rules.Rules.new(), 0) } }

pub fn Helper.obey(edit self, order: Order) -> Reply {
  claim if succeeds { @orders == old @orders + [order] }
  claim if order is :begin(source, _) {
    if succeeds { identical(@index.rules, rules.parse(source)) }
  } else {
    identical(@index.rules, old @index.rules)
  }

  // The reply tells the truth about the index.
  claim if succeeds {
    result.mark.position == @index.position and result.mark.records == @index.graves.size
  }

  claim if order is :search(name) {
    succeeds and result.answer is :found(graves) and graves == (old @index).search(name)
  }

  claim if order is :audit(searches) {
    succeeds
      and result.answer is :audited(found)
      and every search in searches { found.has(search) }
      and every search, is_found in found { is_found == @index.finds(search.name, search.grave) }
  }

  var answer = Answer.done
  match order {
    :begin(source, position) => @index = Index.new(rules.parse(source), position)
    :load(graves) => for at, grave in graves {
      invariant every id: Id {
        @index.graves.get(id) == after_load((old @index).graves.get(id), id, graves[..at])
      }

      @index.load(grave.value)
    }
    :apply(edits) => for at, change in edits {
      invariant every id: Id {
        @index.graves.get(id) == after_edits((old @index).graves.get(id), id, edits[..at])
      }

      @index.apply(change)
    }
    :search(name) => answer = :found(@index.search(name))
    :audit(searches) => {
      answer = :audited(Map.of(searches, each => (each, @index.finds(each.name, each.grave))))
    }
    :compare(other, names) => answer = :compared(compare(@index, other, names))
  }

  @orders = proof_only(@orders + [order])
  Reply { mark: @index.mark(), answer }
}

fn compare(index: Index, other: OtherRules, names: [Name]) -> List<Change> {
  match other {
    :old_rules(source) => changes.compare(index.graves, rules.parse(source), index.rules, names)
    :new_rules(source) => changes.compare(index.graves, index.rules, rules.parse(source), names)
  }
}

// Returns when the daemon closes the input.
pub fn run() {
  var helper = Helper.new(), lines = streams.LineReader.new(system.no_limit), reads = 0
  while lines.next(() => read_more(edit reads)) {
    reads = 0
    reply = helper.obey(json.decode_strict<Order>(lines.line()))
    io.write_stdout("{json.encode(reply)}\n")
  }
}

// `reads` counts the calls since the last order. While a long one comes in pieces, a space ahead of
// its reply shows the daemon that the helper is alive, and waiting for the rest (see silence.stet).
fn read_more(edit reads: Int) -> List<u8>? {
  if reads > 0 { io.write_stdout(" ") }
  reads += 1
  io.read_stdin_chunk()
}
