// What the journal adds up to. The daemon keeps this in memory, and it's the truth that each helper
// is held to.
import bytes { Bytes }
import ./graves { Edit, Grave, Id, Mark, SavedSearch, after_edits, counted_edits }

// One record of the journal, which takes effect whole or not at all.
pub type Entry =
  | correct(List<Edit>)
  | save_search(search: SavedSearch, required: Bool)
  | forget_search(SavedSearch)
  | adopt_rules(Text)

pub Entry is Bytes { is_saved = true }

pub type Register {
  // The graves are shared with snapshots, so that taking one copies no text.
  pub readonly graves: Map<Id, Frozen<Grave>> = Map(),
  pub readonly position: Int = 0,
  pub readonly rules: Text = "",
  // Each saved search, and whether it's required.
  pub readonly searches: Map<SavedSearch, Bool> = Map(),
  // Every edit that has been made, in order.
  pub readonly edits: ProofOnly<List<Edit>> = proof_only([]),
}
  // The position counts the edits, and each grave is as its last edit left it.
  claim @position == @edits.size
  claim every id: Id { @graves.get(id)?.value == after_edits(none, id, @edits) }
  claim every id, grave in @graves { grave.id == id }

pub fn Register.new() -> Register {
  claim result.edits.is_empty() and result.searches.is_empty() and result.rules == ""

  Register {}
}

pub fn Register.mark(self) -> Mark { Mark { position: @position, records: @graves.size } }

// Returns why an entry shouldn't be written, since it names something that isn't there.
pub fn Register.objection(self, entry: Entry) -> Text? {
  match entry {
    :correct(edits) => "there's no grave {try @first_missing(edits)}"
    :save_search(search, _) if not @graves.has(search.grave) => "there's no grave {search.grave}"
    :forget_search(search) if not @searches.has(search) => "there's no such saved search"
    :save_search(_, _) | :forget_search(_) | :adopt_rules(_) => none
  }
}

// Returns the first id that would be removed when there's no such grave.
fn Register.first_missing(self, edits: [Edit]) -> Text? {
  if edits.all(change => change is :put(_)) { return none }  // As in each piece of a load.

  var exists_by_then = Map<Text, Bool>()
  for change in edits {
    if change is :remove(id) and not (exists_by_then.get(id) else @graves.has(id)) { return id }
    exists_by_then[change.id()] = change is :put(_)
  }

  none
}

// Returns the entry less its unchanged puts, and how many those are. Replay doesn't use this, since
// an older journal has such puts, and they count.
pub fn Register.without_unchanged(self, entry: Entry) -> (Entry, Size) {
  claim if entry is :correct(sent) {
    result.0 is :correct(counted)
      and counted == counted_edits(@edits, sent)
      and result.1 == sent.size - counted.size
  } else {
    result.0 == entry and result.1 == 0
  }

  // Leaving them out loses nothing: each grave ends up as if every edit had been made.
  claim if entry is :correct(sent) and result.0 is :correct(counted) {
    every id: Id {
      after_edits(none, id, @edits + counted) == after_edits(none, id, @edits + sent)
    }
  }

  :correct(edits) = entry else return (entry, 0)
  kept = @real_edits(edits)
  (:correct(kept), edits.size - kept.size)
}

fn Register.real_edits(self, edits: [Edit]) -> List<Edit> {
  claim result == counted_edits(@edits, edits)
  claim every id: Id {
    after_edits(@graves.get(id)?.value, id, result)
      == after_edits(@graves.get(id)?.value, id, edits)
  }

  var kept = List<Edit>()
  var latest = Map<Id, Size>()  // Where each grave's last edit is in `kept`.
  for done, change in edits {
    invariant kept == counted_edits(@edits, edits[..done])
    invariant every id: Id {
      after_edits(@graves.get(id)?.value, id, kept)
        == after_edits(@graves.get(id)?.value, id, edits[..done])
    }

    invariant every id: Id {
      after_edits(@graves.get(id)?.value, id, kept) == match latest.get(id) {
        some(at) => if kept.get(at) is some(:put(grave)) { some(grave) } else { none }
        none => @graves.get(id)?.value
      }
    }

    invariant every _, at in latest { at < kept.size }

    if change is :put(grave) {
      is_unchanged = match latest.get(grave.id) {
        some(at) => kept[at] == change
        none => @graves.get(grave.id) is some(held) and held.value == grave
      }

      if is_unchanged { continue }
    }

    latest[change.id()] = kept.size
    kept.push(change)
  }

  kept
}

pub fn Register.apply(edit self, entry: Entry) {
  claim @position == old @position + if entry is :correct(edits) { edits.size } else { 0 }
  claim @edits == if entry is :correct(edits) { old @edits + edits } else { old @edits }
  claim @rules == if entry is :adopt_rules(rules) { rules } else { old @rules }
  claim every search: SavedSearch {
    @searches.get(search) == match entry {
      :save_search(saved, required) if saved == search => some(required)
      :forget_search(forgotten) if forgotten == search => none
      else => (old @searches).get(search)
    }
  }

  match entry {
    :correct(edits) => for change in edits { @correct(change) }
    :save_search(search, required) => @searches[search] = required
    :forget_search(search) => @searches.swap_remove(search)
    :adopt_rules(rules) => @rules = rules
  }
}

fn Register.correct(edit self, change: Edit) {
  match change {
    :put(grave) => @graves[grave.id] = Frozen.of(grave)
    :remove(id) => @graves.swap_remove(id)
  }

  @position += 1
  @edits = proof_only(@edits + [change])
}
