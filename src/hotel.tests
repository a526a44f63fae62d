const inn = `{"id":"h1","name":"Inn","city":"Oslo","price_cents":9900,"photos":["a.jpg"]}`

test "a line gives its hotel, however it ends" {
  expected = Hotel { id: "h1", name: "Inn", city: "Oslo", price_cents: 9900, photos: ["a.jpg"] }
  expect parse(inn + each("", "\n", "\r\n")) == :hotel(Frozen.of(expected))
}

test "any hotel reads back" (hotel: Hotel) {
  expect parse(json.encode(hotel)) == :hotel(Frozen.of(hotel))
}

test "a blank line is understood" { expect parse(each("\n", " \t\r\n")) == :blank }

test "neither part of a line that's cut in two passes for a hotel" {
  cut = each(1..inn.size)
  expect parse(inn[..cut]) is :garbled(_)
  expect parse(inn[cut..]) is :garbled(_)
}

test "a line is garbled unless all of it makes sense" {
  line = each(
    inn.replace("h1", ""),
    inn.replace("9900", "-1"),
    inn.replace("9900", "99999999999999999999"),
    inn.replace("photos", "pictures"),
    inn.replace(`"city":"Oslo",`, ""),
    inn.replace(`"city"`, `"id":"h2","city"`),
    inn + inn,
  )

  expect parse(line) is :garbled(_)
  expect parse(concat([inn[..20], [0xff], inn[20..]])) is :garbled(_)
}

test "a price over 2^56 cents makes its line garbled" {
  expect parse(inn.replace("9900", "{1 << 56}")) is :hotel(_)
  expect parse(inn.replace("9900", "{(1 << 56) + 1}")) is :garbled(_)
}

// Only the caller knows where the line is in its file.
test "however a line is damaged, the reason names no line and is safe to print" {
  patch = each("", "x", "\"", "\r", "\u{2028}", `\u009b`, `"stars":3,`, `"id":"h2",`)
  for at in 0..inn.size {
    for rest in [inn[at..], inn[at + 1..]] {
      :garbled(reason) = parse("{inn[..at]}{patch}{rest}\n") else continue
      expect not reason.contains("line ")
      expect not reason.char_list().any(char => char.is_unsafe_to_print())
    }
  }
}
