// The name index that a helper holds: every grave, filed under the key of its surname.
import ./graves { Edit, Grave, Id, Mark }
import ./rules { Key, Rules }

pub type Index {
  pub readonly rules: Rules,
  pub readonly position: Int,
  pub readonly graves: Map<Id, Grave> = Map(),
  ids_by_key: Map<Key, Set<Id>> = Map(),
}
  // Each grave is filed under the key of its surname, and nothing else is filed anywhere.
  claim every id, grave in @graves {
    grave.id == id and @ids_by_key.get(@rules.key(grave.surname)) is some(ids) and ids.has(id)
  }
  claim every key, ids in @ids_by_key {
    every id in ids {
      @graves.get(id) is some(grave) and @rules.key(grave.surname) == key
    }
  }

// Returns an empty index, to be loaded with a snapshot that was taken at `position`.
pub fn Index.new(take rules: Rules, position: Int) -> Index { Index { rules, position } }

pub fn Index.mark(self) -> Mark { Mark { position: @position, records: @graves.size } }

// Adds a grave from the snapshot, which isn't an edit and so leaves the position alone.
pub fn Index.load(edit self, take grave: Grave) {
  claim @graves.get(grave.id) == grave
  claim every other: Id {
    other == grave.id or @graves.get(other) == (old @graves).get(other)
  }

  @remove(grave.id)
  @ids_by_key.get_or_insert(@rules.key(grave.surname), Set()).add(grave.id)
  @graves[grave.id] = grave
}

pub fn Index.apply(edit self, change: Edit) {
  claim @position == old @position + 1
  claim match change {
    :put(grave) => @graves.get(grave.id) == grave
    :remove(id) => not @graves.has(id)
  }

  claim every other: Id {
    other == change.id() or @graves.get(other) == (old @graves).get(other)
  }

  match change {
    :put(grave) => @load(grave)
    :remove(id) => @remove(id)
  }

  @position += 1
}

fn Index.remove(edit self, id: Id) {
  grave = @graves.swap_remove(id) else return
  key = @rules.key(grave.surname)
  edit ids = @ids_by_key.get(key) else panic("every grave is filed under its key")
  ids.swap_remove(id)
  if ids.is_empty() { @ids_by_key.swap_remove(key) }
}

// Returns the graves whose surnames match `name`, in the order of their ids.
pub fn Index.search(self, name: Str) -> List<Grave> {
  // It finds every grave that matches, and none that has been corrected away or removed.
  claim every _, grave in @graves {
    if @rules.key(grave.surname) == @rules.key(name) { result.has(grave) }
  }

  claim every grave in result {
    @graves.get(grave.id) == grave and @rules.key(grave.surname) == @rules.key(name)
  }

  ids = @ids_by_key.get(@rules.key(name)) else return []
  ids.keys().sorted().map(id => @graves[id])
}

// Returns whether a search for `name` would find this grave.
pub fn Index.finds(self, name: Str, id: Id) -> Bool {
  claim result == (@graves.get(id) is some(grave) and @rules.key(grave.surname) == @rules.key(name))

  @ids_by_key.get(@rules.key(name)) is some(ids) and ids.has(id)
}
