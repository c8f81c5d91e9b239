// Reading all of a letter's rows, or a version's, from a table.
import server/store { Prefix, SavedKey, Table }

// None is missed, repeated or taken from elsewhere.
pub fn under<K: SavedKey, V: Copy + Owned, By: store.Indexes<K, V>>(
  table: Table<K, V, store.InMemory, By>,
  prefix: Prefix<K>,
) -> List<(K, V)> {
  spec wanted = table.entries().filter(row => prefix.covers(row.0))
  claim identical(result, wanted)
  claim every row in result {
    prefix.covers(row.0) and identical(table.row(row.0), some(row.1))
  }

  rows = table.all().under(prefix).to_list()

  // Both lists are in the order of their keys, and have the same rows, so they're the same list.
  prove rows.strictly_sorted((a, b) => a.0 < b.0)
  prove wanted.strictly_sorted((a, b) => a.0 < b.0)
  prove every row in rows {
    prefix.covers(row.0) and identical(table.row(row.0), some(row.1))
  }

  prove every row in rows {
    any other in table.entries() { identical(row, other) }
  }

  proof same_members_sorted(rows, wanted, (a, b) => a.0 < b.0)
  rows
}
