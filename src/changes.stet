// Compares the imported lines with the catalog, and decides whether absent hotels may go.
import ./feed { Line }
import ./hotel { Hotel }

pub type Catalog = Map<Text, Frozen<Hotel>>

// Why a hotel's absence from the imported lines proves nothing.
pub table Doubt | reason: Str {
  unread_bytes  | "some bytes weren't read"
  garbled_lines | "some lines weren't understood"
  no_hotels     | "the feed lists no hotels"
}

pub data Changes {
  added: List<Frozen<Hotel>>,
  changed: List<Frozen<Hotel>>,
  removed: List<Text>,
  doubt: Doubt?,  // If there's one, removals were withheld.
}

pub spec fn lists(line: Line, id: Text) -> Bool { line.entry is :hotel(hotel) and hotel.id == id }

// If an id is repeated, the later line wins.
pub fn catalog_of(lines: [Line]) -> Catalog {
  claim every id: Text {
    result.has(id) == any line in lines { lists(line, id) }
  }

  var catalog = Catalog()
  for line in lines {
    if line.entry is :hotel(hotel) { catalog[hotel.id] = hotel }
  }

  catalog
}

fn find_doubt(lines: [Line], is_covered: Bool) -> Doubt? {
  if not is_covered { return :unread_bytes }
  if lines.any(line => line.entry is :garbled(_)) { return :garbled_lines }
  if not lines.any(line => line.entry is :hotel(_)) { return :no_hotels }
  none
}

// `lines` are in the feed's order, and `is_covered` says that they're all of its lines.
pub fn compare(catalog: Catalog, lines: [Line], is_covered: Bool) -> Changes {
  // Nothing is removed until every byte is covered and every line understood.
  claim if not result.removed.is_empty() {
    is_covered and every line in lines { line.entry is not :garbled(_) }
  }

  // A hotel that's listed is never removed.
  claim every id in result.removed {
    catalog.has(id) and every line in lines { not lists(line, id) }
  }

  // Once all is covered and understood, each absent hotel does go, unless the feed lists none.
  claim if is_covered
      and lines.all(line => line.entry is not :garbled(_))
      and lines.any(line => line.entry is :hotel(_)) {
    every id, _ in catalog {
      result.removed.has(id) or any line in lines { lists(line, id) }
    }
  }

  listed = catalog_of(lines)
  var added = List<Frozen<Hotel>>(), changed = List<Frozen<Hotel>>(), removed = List<Text>()
  for id, hotel in listed {
    match catalog.get(id) {
      none => added.push(hotel)
      some(known) => if known != hotel { changed.push(hotel) }
    }
  }

  doubt = find_doubt(lines, is_covered)
  if doubt is none {
    for id, _ in catalog {
      if not listed.has(id) { removed.push(id) }
    }
  }

  Changes { added, changed, removed, doubt }
}
