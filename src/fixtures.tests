// Small feeds for the other tests.

// A hotel's line, with its newline.
pub fn listing(id: Str, price_cents: Int = 100, photo_count: Size = 0) -> Text {
  photos = List.filled(photo_count, `"p"`).join(",")
  """
    \{"id":"{id}","name":"Inn","city":"Oslo","price_cents":{price_cents},"photos":[{photos}]}

    """
}

// The same lines, with their hotels in another city.
pub fn in_city(city: Str, lines: Str) -> Text { lines.replace("Oslo", city) }

// The hotel h1, h2 or so on. Its line leaves out `photos`, so it's shorter than it's printed.
pub fn inn(number: Int, price_cents: Int = 100) -> Text {
  listing("h{number}", price_cents).replace(`,"photos":[]`, "")
}

pub fn inns(count: Size, first: Int = 1) -> Text {
  List.filled_by(count, index => inn(first + index)).join("")
}

pub fn lima_inn(number: Int, price_cents: Int = 100) -> Text {
  in_city("Lima", inn(number, price_cents))
}

// Its 20 photos take 400 ms to import.
pub fn slow_inn(number: Int, price_cents: Int = 100) -> Text {
  listing("h{number}", price_cents, 20)
}

// The first `slow_count` of these hotels take 200 times as long as the rest.
pub fn lopsided(count: Size, slow_count: Size) -> Text {
  List.filled_by(count, n => listing("h{n}", 100, if n < slow_count { 10 } else { 0 })).join("")
}
