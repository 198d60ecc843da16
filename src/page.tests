type Thousandths = Decimal(3)

fn written(write: fn(edit Page)) -> List<u8> {
  var page = Page()
  page.make_room(200)
  write(edit page)
  page.text()
}

fn expect_numbers(whole: Size, tenths: i32) {
  expect written((edit page) => page.add_number(whole)) == "{whole}".bytes
  expect written((edit page) => page.add_tenths(tenths)) == "{Tenths.units(tenths)}".bytes
  expect written((edit page) => page.add_thousandths(whole)) == "{Thousandths.units(whole)}".bytes
}

test "numbers are written as the library writes them" (whole: Size, tenths: i32) {
  expect_numbers(whole, tenths)
}

test "and so are those where a digit is added" {
  number =
    each(0, 1, 9, 10, 999, 1000, 3599, 3600, 3601, 9999, 10_000, 999_999, 1_000_000, 1_000_000_000)
  expect_numbers(number, i32(each(1, -1) * number))
}

test "a phrase may be longer than a block" {
  text = "é".repeat(each(0, 1, 31, 32, 33, 70))
  expect written((edit page) => {
    page.add_phrase(Phrase(text))
    page.add("!")
  }) == "{text}!".bytes
}
