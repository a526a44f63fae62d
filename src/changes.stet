// Compares the imported lines with the catalog, and decides whether absent hotels may go.
import ./feed { Line }
import ./hotel { Hotel }

pub type Catalog = Map<Text, Frozen<Hotel>>

// Why a hotel's absence from the imported lines proves nothing.
pub type Doubt =
  | unread_bytes
  | garbled_lines
  | no_hotels
  | no_hotels_in_city
  | over_limit(absent_count: Size, limit: Size)        // The feed may be cut between lines.
  | over_whole_limit(absent_count: Size, limit: Size)  // The same, counting every city.

pub data Changes {
  added: List<Frozen<Hotel>>,
  changed: List<Frozen<Hotel>>,
  removed: List<Text>,
  doubt: Doubt?,  // If there's one, removals were withheld.
}

pub spec fn lists(line: Line, id: Text) -> Bool { line.entry is :hotel(hotel) and hotel.id == id }

// The line at `index` has this hotel, and no later line has its id.
pub spec fn wins_at(lines: [Line], index: Int, hotel: Frozen<Hotel>) -> Bool {
  0 <= index < lines.size
    and lines[index].entry == :hotel(hotel)
    and every later in index + 1..lines.size { not lists(lines[later], hotel.id) }
}

pub spec fn wins(lines: [Line], hotel: Frozen<Hotel>) -> Bool {
  any index in 0..lines.size { wins_at(lines, index, hotel) }
}

pub spec fn has_distinct_ids(hotels: [Frozen<Hotel>]) -> Bool {
  every later in 0..hotels.size {
    every earlier in 0..later { hotels[earlier].id != hotels[later].id }
  }
}

pub spec fn has_in(catalog: Catalog, id: Text, city: Text?) -> Bool {
  catalog.get(id) is some(known) and is_in(known, city)
}

pub spec fn count_in(catalog: Catalog, city: Text?) -> Int {
  if city is none { catalog.size } else { catalog.count((_, hotel) => is_in(hotel, city)) }
}

pub spec fn count_absent(catalog: Catalog, lines: [Line], city: Text?) -> Int {
  catalog.count((id, hotel) => is_in(hotel, city) and not any line in lines { lists(line, id) })
}

pub spec fn is_understood(lines: [Line]) -> Bool {
  every line in lines { line.entry is not :garbled(_) }
}

pub spec fn has_hotels(lines: [Line], city: Text?) -> Bool {
  if city is none {
    return any line in lines { line.entry is :hotel(_) }
  }

  any hotel: Frozen<Hotel> { wins(lines, hotel) and is_in(hotel, city) }
}

// The catalog has just these lines' hotels, each as its last line gives it.
pub spec fn is_catalog_of(catalog: Catalog, lines: [Line]) -> Bool {
  claim if result { is_up_to_date(catalog, lines, none) }

  (every id, hotel in catalog { hotel.id == id })
    and every hotel: Frozen<Hotel> { (catalog.get(hotel.id) == hotel) == wins(lines, hotel) }
}

// The catalog has each hotel that these lines put in the city, and none there that they leave out.
pub spec fn is_up_to_date(catalog: Catalog, lines: [Line], city: Text?) -> Bool {
  (every hotel: Frozen<Hotel> {
    if wins(lines, hotel) and is_in(hotel, city) { catalog.get(hotel.id) == hotel }
  })
    and every id: Text {
      if has_in(catalog, id, city) {
        any line in lines { lists(line, id) }
      }
    }
}

pub fn catalog_of(lines: [Line]) -> Catalog {
  claim is_catalog_of(result, lines)
  claim every id: Text {
    result.has(id) == any line in lines { lists(line, id) }
  }

  var catalog = Catalog()
  for line in lines {
    if line.entry is :hotel(hotel) { catalog[hotel.id] = hotel }
  }

  catalog
}

// With no city named, an import is about every hotel.
pub fn is_in(hotel: Frozen<Hotel>, city: Text?) -> Bool {
  claim result == if city is some(name) { hotel.city == name } else { true }

  city is none or city == hotel.city
}

// The most hotels that one import may remove. `max_removals` is the user's choice, if any.
pub fn removal_limit(catalog: Catalog, max_removals: Size?, city: Text?) -> Size {
  claim if max_removals is some(chosen) { result == chosen }

  // By default it allows any count up to 10 or up to a tenth of the hotels compared, and no other.
  claim if max_removals is none {
    every count: Size {
      (count <= result) == (count <= 10 or 10 * count <= count_in(catalog, city))
    }
  }

  max_removals else max(catalog.count((_, hotel) => is_in(hotel, city)) / 10, 10)
}

// `listed` has every city's hotels, since one that has moved to another city isn't absent.
fn find_absent(catalog: Catalog, listed: Catalog, city: Text?) -> List<Text> {
  claim every id: Text {
    result.count_of(id) == Int(has_in(catalog, id, city) and not listed.has(id))
  }

  claim result.size == catalog.count((id, hotel) => is_in(hotel, city) and not listed.has(id))

  catalog.filter_map((id, hotel) => if is_in(hotel, city) and not listed.has(id) {
    id
  } else {
    none
  })
}

type Removals = allowed(ids: List<Text>) | withheld(Doubt)

// The reasons for withholding removals are all here, and the first that applies is the one given.
fn decide_removals(
  catalog: Catalog,
  lines: [Line],
  listed: Catalog,
  is_covered: Bool,
  max_removals: Size?,
  city: Text?,
) -> Removals {
  if not is_covered { return :withheld(:unread_bytes) }
  if lines.any(line => line.entry is :garbled(_)) { return :withheld(:garbled_lines) }
  if not listed.any((_, hotel) => is_in(hotel, city)) {
    return :withheld(if city is none { :no_hotels } else { :no_hotels_in_city })
  }

  absent = find_absent(catalog, listed, city)
  limit = removal_limit(catalog, max_removals, city)
  if absent.size > limit { return :withheld(:over_limit(absent.size, limit)) }

  // A cut feed can leave each city within its own limit, so that only their total shows it.
  if city is not none and max_removals is none and not absent.is_empty() {
    whole_count = catalog.count((id, _) => not listed.has(id))
    whole_limit = removal_limit(catalog, max_removals: none, city: none)
    if whole_count > whole_limit {
      return :withheld(:over_whole_limit(whole_count, whole_limit))
    }
  }

  :allowed(absent)
}

// `lines` are in the feed's order, and `is_covered` says that they're all of its lines. With a
// `city`, only the hotels in that city are compared.
pub fn compare(
  catalog: Catalog,
  lines: [Line],
  is_covered: Bool,
  max_removals: Size? = none,
  city: Text? = none,
) -> Changes {
  spec absent_count = count_absent(catalog, lines, city)
  spec limit = removal_limit(catalog, max_removals, city)

  // Part 1 has the rules, which between them say what the result is.
  //
  // Each id's last line, if it's in the city, is an addition if the catalog lacks the id, and a
  // change if it differs from the catalog's. Nothing else is, whatever the doubt, and no id comes
  // twice.
  claim every hotel: Frozen<Hotel> {
    result.added.has(hotel)
      == (wins(lines, hotel) and is_in(hotel, city) and not catalog.has(hotel.id))
  }

  claim every hotel: Frozen<Hotel> {
    result.changed.has(hotel)
      == (wins(lines, hotel)
        and is_in(hotel, city)
        and catalog.has(hotel.id)
        and catalog.get(hotel.id) != hotel)
  }

  claim has_distinct_ids(result.added) and has_distinct_ids(result.changed)

  // A doubt names the first thing that's wrong, and there's none only if nothing is.
  spec is_read = is_covered and is_understood(lines)
  spec is_usable = is_read and has_hotels(lines, city)
  spec whole_count = count_absent(catalog, lines, none)
  spec whole_limit = removal_limit(catalog, none, none)
  spec is_over_whole_limit =
    city is not none and max_removals is none and absent_count > 0 and whole_count > whole_limit
  claim match result.doubt {
    some(:unread_bytes) => not is_covered
    some(:garbled_lines) => is_covered and not is_understood(lines)
    some(:no_hotels) => is_read and not has_hotels(lines, city) and city is none
    some(:no_hotels_in_city) => is_read and not has_hotels(lines, city) and city is not none
    some(:over_limit(count, named)) =>
      is_usable and absent_count > limit and count == absent_count and named == limit
    some(:over_whole_limit(count, named)) => is_usable
      and absent_count <= limit
      and is_over_whole_limit
      and count == whole_count
      and named == whole_limit
    none => is_usable and absent_count <= limit and not is_over_whole_limit
  }

  // With no doubt, each of the city's hotels that no line lists is removed, once. No other is.
  claim every id: Text {
    result.removed.count_of(id) == Int(
      result.doubt is none
        and has_in(catalog, id, city)
        and not any line in lines { lists(line, id) }
    )
  }

  // Part 2 has what follows from those rules, and would catch a mistake in one.
  //
  // Nothing is removed until every byte is covered and every line understood.
  claim if not result.removed.is_empty() { is_covered and is_understood(lines) }

  // A hotel that's listed, in whatever city, is never removed.
  claim every id in result.removed {
    every line in lines { not lists(line, id) }
  }

  // All of the absent hotels go or none do, and never more than the limit.
  claim result.removed.is_empty() or result.removed.size == absent_count
  claim result.removed.size <= limit

  // With no doubt, applying the changes brings the city up to date, or leaves just the listed
  // hotels.
  claim if result.doubt is none { is_up_to_date(apply(catalog, result), lines, city) }
  claim if result.doubt is none and city is none { is_catalog_of(apply(catalog, result), lines) }

  listed = catalog_of(lines)
  var added = List<Frozen<Hotel>>(), changed = List<Frozen<Hotel>>()
  for id, hotel in listed {
    invariant has_distinct_ids(added) and has_distinct_ids(changed)
    invariant every seen: Frozen<Hotel> {
      is_done = listed.get(seen.id) == seen and not _rest.has(seen.id) and is_in(seen, city)
      added.has(seen) == (is_done and not catalog.has(seen.id))
        and changed.has(seen) == (is_done and catalog.has(seen.id) and catalog.get(seen.id) != seen)
    }

    if not is_in(hotel, city) { continue }
    match catalog.get(id) {
      some(known) => if known != hotel { changed.push(hotel) }
      none => added.push(hotel)
    }
  }

  prove has_hotels(lines, city) == listed.any((_, hotel) => is_in(hotel, city))
  prove absent_count == catalog.count((id, hotel) => is_in(hotel, city) and not listed.has(id))
  prove whole_count == catalog.count((id, _) => not listed.has(id))
  match decide_removals(catalog, lines, listed, is_covered, max_removals, city) {
    :allowed(removed) => Changes { added, changed, removed, doubt: none }
    :withheld(doubt) => Changes { added, changed, removed: [], doubt }
  }
}

// A hotel that stays keeps its place, even if it moves to another city. The additions follow in
// their order.
pub fn apply(take catalog: Catalog, changes: Changes) -> Catalog {
  claim every id: Text {
    if (changes.added + changes.changed).any(hotel => hotel.id == id) {
      result.get(id) is some(hotel)
        and hotel.id == id
        and (changes.added.has(hotel) or changes.changed.has(hotel))
    } else {
      result.get(id) == if changes.removed.has(id) { none } else { (old catalog).get(id) }
    }
  }

  removed = Set.of(changes.removed)
  catalog.retain((id, _) => not removed.has(id))
  for hotel in changes.changed { catalog[hotel.id] = hotel }
  for hotel in changes.added { catalog[hotel.id] = hotel }
  catalog
}

// Once an import's results are applied, the catalog is up to date, as `compare` claims. The same
// lines then find nothing more, and pass any limit.
pub proof fn same_lines_change_nothing(
  catalog: Catalog,
  lines: [Line],
  max_removals: Size?,
  city: Text?,
) {
  require is_up_to_date(catalog, lines, city)

  spec found = compare(catalog, lines, true, max_removals, city)
  claim found.added.is_empty() and found.changed.is_empty() and found.removed.is_empty()
  claim found.doubt is not some(:over_limit(_, _) | :over_whole_limit(_, _))
  claim if is_understood(lines) and has_hotels(lines, city) { found.doubt is none }

  prove count_absent(catalog, lines, city) == 0
  prove if not found.added.is_empty() { found.added.has(found.added[0]) }
  prove if not found.changed.is_empty() { found.changed.has(found.changed[0]) }
}

// A city's import can't touch a hotel that neither the catalog nor any line puts there, and can't
// lose one that's listed anywhere.
pub proof fn city_harms_no_other(
  catalog: Catalog,
  lines: [Line],
  is_covered: Bool,
  max_removals: Size?,
  city: Text,
  id: Text,
) {
  spec saved = apply(catalog, compare(catalog, lines, is_covered, max_removals, city))
  spec was_there = catalog.get(id) is some(known) and known.city == city
  spec is_there = any line in lines {
    line.entry is :hotel(hotel) and hotel.id == id and hotel.city == city
  }

  claim was_there or is_there or saved.get(id) == catalog.get(id)
  claim if catalog.has(id) and lines.any(line => lists(line, id)) { saved.has(id) }
}

// Unless the user sets a limit, going city by city can't remove what a whole import would withhold.
pub proof fn city_heeds_whole_doubt(catalog: Catalog, lines: [Line], is_covered: Bool, city: Text) {
  claim if compare(catalog, lines, is_covered).doubt is not none {
    compare(catalog, lines, is_covered, none, city).removed.is_empty()
  }
}

// A city's additions and changes are just those of a whole import whose hotel is in that city.
pub proof fn city_agrees_with_whole(
  catalog: Catalog,
  lines: [Line],
  is_covered: Bool,
  max_removals: Size?,
  city: Text,
  hotel: Frozen<Hotel>,
) {
  spec whole = compare(catalog, lines, is_covered, max_removals)
  spec found = compare(catalog, lines, is_covered, max_removals, city)
  claim found.added.has(hotel) == (whole.added.has(hotel) and hotel.city == city)
  claim found.changed.has(hotel) == (whole.changed.has(hotel) and hotel.city == city)
}

// Once all of a file's lines are imported, they say just what the file does.
pub proof fn lines_speak_for_file(lines: [Line], bytes: List<u8>) {
  require feed.are_lines_of(lines, bytes, 0, bytes.size)
  claim feed.is_understood(bytes) == is_understood(lines)
  claim feed.has_hotels(bytes) == has_hotels(lines, none)
  claim every id: Text {
    feed.lists(bytes, id) == any line in lines { lists(line, id) }
  }

  prove every line in lines { feed.copies(lines, line.start) > 0 }
  prove every at in 0..bytes.size {
    if feed.starts_line(bytes, at) {
      feed.copies(lines, at) > 0 and any line in lines { line.start == at }
    }
  }
}
