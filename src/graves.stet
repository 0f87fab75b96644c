// The records and the edits that the daemon, its helpers and its clients all speak of.
import bytes { Bytes }
import csv
import json { Json }
import unicode

pub type Id = Text where is_label(it), "must be 1 to 1,000 bytes, and not blank"
pub type Name = Text where is_label(it), "must be 1 to 1,000 bytes, and not blank"

fn is_label(text: Str) -> Bool { text.size <= 1000 and not unicode.trim(text).is_empty() }

// `details` is the rest of the transcription, which is kept but not searched.
pub data Grave is Json { id: Id, surname: Name, details: Text }
pub Grave is csv.Csv

pub fn Grave.text_bytes(self) -> Int { @id.size + @surname.size + @details.size }

// A `put` adds a grave, or replaces the whole record that has its id.
pub type Edit = put(Grave) | remove(Id)
pub Edit is Json
pub Edit is Bytes

pub fn Edit.id(self) -> Str {
  match self {
    :put(grave) => grave.id
    :remove(id) => id
  }
}

pub fn Edit.text_bytes(self) -> Int {
  match self {
    :put(grave) => grave.text_bytes()
    :remove(id) => id.size
  }
}

// The grave with this id once `edits` have been made, if it was `before` until then. The last edit
// of it wins.
pub spec fn after_edits(before: Grave?, id: Id, edits: [Edit]) -> Grave? {
  match edits.last() {
    none => before
    some(:put(grave)) if grave.id == id => grave
    some(:remove(removed)) if removed == id => none
    some(_) => after_edits(before, id, edits[..edits.size - 1])
  }
}

pub proof fn edits_join(id: Id, earlier: [Edit], later: [Edit]) {
  claim after_edits(after_edits(none, id, earlier), id, later)
    == after_edits(none, id, earlier + later)
}

// Those of a correction's `edits` that count, after `history`. That's all but each put whose grave
// is exactly like that already, as the edits before it leave it.
pub spec fn counted_edits(history: [Edit], edits: [Edit]) -> [Edit] {
  last = edits.last() else return []
  earlier = edits[..edits.size - 1]
  is_unchanged = last is :put(grave)
    and after_edits(after_edits(none, grave.id, history), grave.id, earlier) == grave
  if is_unchanged {
    counted_edits(history, earlier)
  } else {
    counted_edits(history, earlier) + [last]
  }
}

// How far a copy of the graves has come: the edits that it reflects, and the records that it holds.
pub data Mark is Json { position: Int, records: Int }

// A search for `name` that ought to find this grave.
pub data SavedSearch is Json { name: Name, grave: Id }
pub SavedSearch is Bytes

// New rules are refused if they fail a required search. Failing any other is only reported.
pub data Expectation is Json { search: SavedSearch, required: Bool }

// A saved search that didn't find its grave under new rules. `surname` is the grave's at that time,
// as it was typed, and is left out if the grave had been removed.
pub data Miss is Json { search: SavedSearch, required: Bool, surname: Name? = none }
