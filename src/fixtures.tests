// Small feeds for the other tests.

// A hotel's line, with its newline.
pub fn listing(id: Str, price_cents: Int = 100, photo_count: Size = 0) -> Text {
  photos = List.filled(photo_count, `"p"`).join(",")
  """
    \{"id":"{id}","name":"Inn","city":"Oslo","price_cents":{price_cents},"photos":[{photos}]}

    """
}

// The same lines, with their hotels in another city.
pub fn in_city(city: Str, lines: Str) -> Text { lines.replace("Oslo", city) }
