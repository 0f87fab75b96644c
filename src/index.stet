// The name index that a helper holds: every grave, filed under the key of its surname.
import ./graves { Edit, Grave, Id, Mark }
import ./rules { Key, Rules }

pub type Index {
  pub readonly rules: Rules,
  pub readonly position: Int,
  pub readonly graves: Map<Id, Grave> = Map(),
  ids_by_key: Map<Key, Set<Id>> = Map(),
}

// Returns an empty index, to be loaded with a snapshot that was taken at `position`.
pub fn Index.new(take rules: Rules, position: Int) -> Index { Index { rules, position } }

pub fn Index.mark(self) -> Mark { Mark { position: @position, records: @graves.size } }

// Adds a grave from the snapshot, which isn't an edit and so leaves the position alone.
pub fn Index.load(edit self, take grave: Grave) {
  @remove(grave.id)
  @ids_by_key.get_or_insert(@rules.key(grave.surname), Set()).add(grave.id)
  @graves[grave.id] = grave
}

pub fn Index.apply(edit self, change: Edit) {
  match change {
    :put(grave) => @load(grave)
    :remove(id) => @remove(id)
  }

  @position += 1
}

fn Index.remove(edit self, id: Id) {
  grave = @graves.swap_remove(id) else return
  key = @rules.key(grave.surname)
  edit ids = @ids_by_key.get(key) else panic("every grave is filed under its key")
  ids.swap_remove(id)
  if ids.is_empty() { @ids_by_key.swap_remove(key) }
}

// Returns the graves whose surnames match `name`, in the order of their ids.
pub fn Index.search(self, name: Str) -> List<Grave> {
  ids = @ids_by_key.get(@rules.key(name)) else return []
  ids.keys().sorted().map(id => @graves[id])
}

// Returns whether a search for `name` would find this grave.
pub fn Index.finds(self, name: Str, id: Id) -> Bool {
  @ids_by_key.get(@rules.key(name)) is some(ids) and ids.has(id)
}
