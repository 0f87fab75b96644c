// Finds rows of a CSV file that have the same id but differ, so that one would replace the other.
import csv
import ./graves { Grave }

// `cells` includes any columns that a grave doesn't keep, since they may be all that tells two
// graves apart.
type Row { id: Text, cells: List<Text> }

// Returns the id of the first row that clashes with an earlier one. `graves` were read from `text`.
pub fn find(text: Str, graves: [Grave]) -> Text? {
  rows = rows_sharing_ids(text, graves)
  rows[try first_clash(rows)].id
}

fn rows_sharing_ids(text: Str, graves: [Grave]) -> List<Row> {
  var seen = Set<Text>(), repeated = Set<Text>()
  for grave in graves {
    if seen.has(grave.id) { repeated.add(grave.id) } else { seen.add(grave.id) }
  }

  if repeated.is_empty() { return [] }

  var rows = List<Row>(), reader = csv.named_reader(text, ',')
  while reader.next() {
    if reader.get("id") is some(id) and repeated.has(id) {
      rows.push(Row { id, cells: reader.row })
    }
  }

  rows
}

spec fn agree(rows: [Row]) -> Bool {
  every one in rows {
    every other in rows { one.id != other.id or one == other }
  }
}

fn first_clash(rows: [Row]) -> Size? {
  claim (result is none) == agree(rows)
  claim if result is some(at) {
    at < rows.size and agree(rows[..at]) and not agree(rows[..at + 1])
  }

  var first_with = Map<Text, Size>()
  for at, row in rows {
    invariant every id, place in first_with { place < at and rows[place].id == id }
    invariant every done in rows[..at] {
      first_with.get(done.id) is some(place) and rows[place] == done
    }

    first = first_with.get_or_insert(row.id, at)
    if rows[first] != row { return at }
  }

  none
}
