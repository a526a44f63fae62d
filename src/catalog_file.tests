import ./hotel { Entry, Hotel }

test "a saved catalog reads back as the same hotels, in their order" (hotels: List<Hotel>) {
  catalog: Catalog = Map.of(hotels, hotel => (hotel.id, Frozen.of(hotel)))
  var file = List<u8>()
  write_lines(catalog, piece => file.extend(piece))
  expect feed.read_all(file).map(line => line.entry) == catalog.values().map(it => Entry.hotel(it))
}
