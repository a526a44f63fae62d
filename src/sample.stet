// Makes up a catalog and a later feed for it, so that there's something to import.
import io
import json
import random
import ./hotel { Hotel }

pub type Kind = catalog | feed

const adjectives: List<Text> = ["Grand", "Little", "Old", "Royal", "Quiet", "Blue", "Golden"]
const nouns: List<Text> = ["Harbor Inn", "Lodge", "Palace", "Garden Hotel", "Château", "Hostel"]
const cities: List<Text> = ["Oslo", "Kyoto", "Lima", "Zürich", "Accra", "Hanoi", "São Paulo"]

// About one hotel in a hundred is new in the feed, one is gone from it, and one has a new price.
pub fn write(kind: Kind, count: Size, seed: u64, add: fn([u8]) fails io.Error) {
  var rng = random.new(seed)
  for index in 0..count {
    // A twentieth of the hotels, all in one stretch, have photos and are slow to import.
    var hotel = invent(edit rng, index, has_photos: 0 <= index - count / 3 < count / 20)
    match (rng.below(100), kind) {
      (0, :catalog) | (1, :feed) => continue
      (2, :feed) => hotel.price_cents += 500
      else => {}
    }

    add("{json.encode(hotel)}\n")
  }
}

fn invent(edit rng: random.Rng, index: Int, has_photos: Bool) -> Hotel {
  Hotel {
    id: "h{index + 1}",
    name: "{pick(edit rng, adjectives)} {pick(edit rng, nouns)}",
    city: pick(edit rng, cities),
    price_cents: 100 * rng.between(40, 400),
    photos: if has_photos { List.filled_by(rng.between(2, 8), n => "{n + 1}.jpg") } else { [] },
  }
}

fn pick(edit rng: random.Rng, words: [Text]) -> Text { words[rng.below(words.size)] }
