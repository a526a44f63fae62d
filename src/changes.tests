import ./feed
import ./fixtures { in_city, inns, listing }

fn compare_with(text: Str, is_covered: Bool = true) -> Changes {
  catalog = catalog_of(feed.read_all(listing("a") + listing("b") + listing("c")))
  compare(catalog, feed.read_all(text), is_covered)
}

fn ids(hotels: [Frozen<Hotel>]) -> Text { hotels.map(hotel => "{hotel.id}").join(" ") }

test "hotels are added, changed, removed or left alone" {
  changes = compare_with(listing("a") + listing("b", 200) + "\n" + listing("d"))
  expect ids(changes.added) == "d" and ids(changes.changed) == "b"
  expect changes.removed == ["c"] and changes.doubt is none
}

test "a doubt withholds removals, but not additions or changes" {
  (tail, is_covered, doubt) =
    each(("", false, Doubt.unread_bytes), ("oops", true, Doubt.garbled_lines))
  changes = compare_with(listing("b", 200) + listing("d") + tail, is_covered)
  expect ids(changes.added) == "d" and ids(changes.changed) == "b"
  expect changes.removed.is_empty() and changes.doubt == doubt
}

test "a feed with no hotels doesn't empty the catalog" {
  changes = compare_with(each("", "\n\n"))
  expect changes.removed.is_empty() and changes.doubt == :no_hotels
}

test "the later of two lines with one id wins" {
  expect compare_with(listing("a", 200) + listing("a")).changed.is_empty()
  expect compare_with(listing("d") + listing("d", 200)).added.map(hotel => hotel.price_cents)
    == [200]
}

test "a difference in any one field is a change" {
  (from, to) = each(("Inn", "inn"), ("Oslo", "Oslo "), ("100", "101"), ("[]", `["p"]`))
  changes = compare_with(listing("a") + listing("b").replace(from, to) + listing("c"))
  expect ids(changes.changed) == "b" and changes.added.is_empty() and changes.removed.is_empty()
}

test "the same hotel, written another way, is no change" {
  other = ` {"price_cents":100, "city":"\u004fslo", "name":"Inn", "id":"c"}`
  expect compare_with(listing("a") + listing("b") + other)
    == Changes { added: [], changed: [], removed: [], doubt: none }
}

test "ids are compared byte for byte" {
  id = each("C", "c ")
  changes = compare_with(listing("a") + listing("b") + listing(id))
  expect ids(changes.added) == id and changes.removed == ["c"]
}

fn numbered(count: Size) -> List<Line> { feed.read_all(inns(count)) }

test "as many as a tenth of the catalog may go, or 10, but one more withholds them all" {
  (size, limit) = each((12, 10), (99, 10), (109, 10), (110, 11), (119, 11), (120, 12))
  catalog = catalog_of(numbered(size) + numbered(size))  // A repeated id counts once.

  within = compare(catalog, numbered(size - limit), is_covered: true)
  expect within.removed.size == limit and within.doubt is none

  over = compare(catalog, numbered(size - limit - 1), is_covered: true)
  expect over.removed.is_empty() and over.doubt == :over_limit(limit + 1, limit)
}

test "a line without photos drops the catalog's" {
  catalog = catalog_of(feed.read_all(listing("a", photo_count: 2)))
  lines = feed.read_all(listing("a").replace(`,"photos":[]`, ""))
  expect compare(catalog, lines, is_covered: true).changed.map(hotel => hotel.photos.size) == [0]
}

test "a repeated id shows its earlier line if the later one is garbled" {
  changes = compare_with(listing("a", 200) + listing("a")[..30])
  expect changes.changed.map(hotel => hotel.price_cents) == [200]
  expect changes.doubt == :garbled_lines
}

fn compare_city(city: Text, known: Str, text: Str, max_removals: Size? = none) -> Changes {
  compare(catalog_of(feed.read_all(known)), feed.read_all(text), true, max_removals, city)
}

fn no_changes(doubt: Doubt? = none) -> Changes {
  Changes { added: [], changed: [], removed: [], doubt }
}

test "a hotel that moves isn't absent from its old city, and is a change in its new one" {
  known = listing("a") + listing("b")
  text = listing("a") + in_city("Lima", listing("b"))
  expect compare_city("Oslo", known, text, max_removals: 0) == no_changes()

  arrived = compare_city("Lima", known, text)
  expect ids(arrived.changed) == "b" and arrived.added.is_empty() and arrived.removed.is_empty()
}

test "a repeated id is in the city of its last line" {
  twice = listing("a", 200) + in_city("Lima", listing("a"))
  expect compare_city("Oslo", listing("b"), twice + listing("b")) == no_changes()
  expect compare_city("Oslo", twice + listing("b"), listing("b")) == no_changes()
  expect compare_city("Oslo", listing("b"), twice) == no_changes(:no_hotels_in_city)
}

test "a city's name has to match exactly" {
  text = in_city(`Z\u00fcrich`, listing("a"))
  expect ids(compare_city("Zürich", "", text).added) == "a"

  other = each("zürich", "Zurich", "Zürich ", "Zür", "Zu\u{308}rich", `Z\u00fcrich`, "")
  expect compare_city(other, "", text) == no_changes(:no_hotels_in_city)
}

test "a city's default limit is a tenth of the catalog's hotels there, even those that move" {
  elsewhere = in_city("Lima", inns(200, first: 1001))
  catalog = catalog_of(numbered(119) + feed.read_all(listing("moved") + elsewhere))
  moved = feed.read_all(in_city("Lima", listing("moved")))

  lines = numbered(107) + moved
  within = compare(catalog, lines + feed.read_all(elsewhere), is_covered: true, city: "Oslo")
  expect within.removed.size == 12 and within.doubt is none
  expect compare(catalog, lines, is_covered: true, city: "Oslo")
    == no_changes(:over_whole_limit(212, 32))
  expect compare(catalog, numbered(106) + moved, is_covered: true, city: "Oslo")
    == no_changes(:over_limit(13, 12))
}
