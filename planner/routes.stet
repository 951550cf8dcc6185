// Works out which entries have to load something, given the routes by which each can be opened. A
// route begins at an entry point, and each entry on it opens the next. Here an entry is a position
// in the list of entries.

import bitset { BitSet }
import ./entries { Entry }

// These are bit sets because one shared menu is enough to let every entry open every other.
pub type Routes { starts: BitSet, opens: List<BitSet> }

// An entry that's in neither set is certain to find the thing loaded already.
pub data Coverage {
  loaders: BitSet,
  lacking: BitSet,  // The entries that can be open without it.
}

pub fn Routes.new(entries: [Entry]) -> Routes {
  var positions = Map<Size, Size>(), starts = BitSet.new()
  for position, entry in entries {
    positions[entry.node] = position
    if not entry.is_deferred { starts.add(position) }
  }

  opens = entries.map(entry => BitSet.of(entry.opens.map(node => {
    positions.get(node) else panic("what an entry opens is an entry")
  })))

  Routes { starts, opens }
}

// Says who has to load something that `users` need. That's each user that some route reaches
// without passing another, so this follows every route as far as its first user.
pub fn Routes.cover(self, users: BitSet) -> Coverage {
  var seen = copy @starts, newest = copy @starts
  while not newest.is_empty() {
    newest.remove_all(users)
    var next = BitSet.new()
    for entry in newest.iter() { next.add_all(@opens[entry]) }
    next.remove_all(seen)
    seen.add_all(next)
    newest = next
  }

  var loaders = copy seen
  loaders.retain_all(users)
  seen.remove_all(users)
  Coverage { loaders, lacking: seen }
}
