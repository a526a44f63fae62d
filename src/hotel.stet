// What one line of a feed or of the catalog says.
import json { Json }

pub type HotelId = Text where not it.is_empty(), "can't be empty"

pub data Hotel is Json {
  id: HotelId,
  name: Text,
  city: Text,
  price_cents: Size,
  photos: List<Text> = [],
}

// A hotel is shared, since its line is copied each time that a commit is sent again.
pub type Entry = hotel(Frozen<Hotel>) | blank | garbled(reason: Text)

// An unknown field makes a line garbled, since skipping it could hide a change to the hotel.
pub fn parse(line: [u8]) -> Entry {
  // Nothing but white space is passed over, so a hotel can't go missing without raising a doubt.
  claim (result is :blank) == line.all(byte => byte.is_space())

  if line.trim().is_empty() { return :blank }
  hotel = json.decode_strict<Hotel>(line) catch e {
    // To the JSON reader, every line of the file is line 1.
    return :garbled("{e}".trim_prefix("line 1: "))
  }

  :hotel(Frozen.of(hotel))
}

// Plain JSON leaves in characters that end a line for some readers, or that command a terminal.
pub fn printable_json<T: Json>(value: T) -> Text {
  var printable = ""
  for char in json.encode(value).chars {
    if char.is_unsafe_to_print() {
      for unit in "{char}".to_utf16() { printable.add("\\u{unit.hex(4)}") }
    } else {
      printable.push_char(char)
    }
  }

  printable
}
