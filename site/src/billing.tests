test "an id reads back" (billing: Billing) { expect parse(billing.id()) == billing }

test "a bad id is refused" {
  for id in ["", "hall", "hall-", "hall-0", "hall--1", "hall-10000", "moon-1", "hall-2x"] {
    expect parse(id) is none
  }
}

fn after(id: Str) -> Text? { parse(id)?.next().id() }

test "there's always a next act" {
  expect after("street-4") == "street-5" and after("street-5") == "fair-1"
  expect after("circus-5") == "circus-6" and after("fair-70") == "fair-71"
  expect after("fair-9999") == "fair-6"
}
