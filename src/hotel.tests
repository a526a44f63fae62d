const inn = `{"id":"h1","name":"Inn","city":"Oslo","price_cents":9900,"photos":["a.jpg"]}`

test "a line gives its hotel, however it ends" {
  expected = Hotel { id: "h1", name: "Inn", city: "Oslo", price_cents: 9900, photos: ["a.jpg"] }
  expect parse(inn + each("", "\n", "\r\n")) == :hotel(Frozen.of(expected))
}

test "any hotel reads back" (hotel: Hotel) {
  expect parse(json.encode(hotel)) == :hotel(Frozen.of(hotel))
}

test "a blank line is understood" { expect parse(each("\n", " \t\r\n")) == :blank }

test "neither part of a line that's cut in two passes for a hotel" {
  cut = each(1..inn.size)
  expect parse(inn[..cut]) is :garbled(_)
  expect parse(inn[cut..]) is :garbled(_)
}

test "a line is garbled unless all of it makes sense" {
  line = each(
    inn.replace("h1", ""),
    inn.replace("9900", "-1"),
    inn.replace("9900", "99999999999999999999"),
    inn.replace("photos", "pictures"),
    inn.replace(`"city":"Oslo",`, ""),
    inn.replace(`"city"`, `"id":"h2","city"`),
    inn + inn,
  )

  expect parse(line) is :garbled(_)
  expect parse(concat([inn[..20], [0xff], inn[20..]])) is :garbled(_)
}
