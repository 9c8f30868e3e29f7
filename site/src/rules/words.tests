expect ["planet", "plant", "plat", "pet"].all(word => is_word(word))
expect not ["", "plaet", "plt", "p", "plané", "planetplanet"].any(word => is_word(word))
expect is_everyday("plant") and not is_everyday("plat")

test "every word is in small letters, and in just one list" {
  listed = list_of(stock_text) + list_of(everyday_text) + list_of(rare_text)
  for word in listed { expect word.bytes.all(letter => letter is 'a'..='z') }
  expect Set.of(listed).size == listed.size
}

test "the stock's words have from five to eight letters" {
  for word in stock { expect 5 <= word.size <= 8 }
}
