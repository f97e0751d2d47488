test "a name has one key however it was typed" {
  expect key(each("Zoë-Ann", "zoe ann", " ZOE\u{308}ANN ", "Zoe\u{200b}ann")) == "zoeann"
  expect key(each("O'Brien", "O’Brien", "OʼBrien", "OBrien")) == "obrien"
  expect key("Bjørn Łukasz") == "bjornlukasz"
  expect key("राम") != key("रमा")
  expect key("House 12") != key("House 13")
}

test "a fingerprint tells where each name ends, and never changes" {
  expect fingerprint(["Ann", "Alee"]) != fingerprint(["Anna", "Lee"])
  expect fingerprint(["MIA", "Jones"]) == "bfe779c6939eb179adf38a8430fe0717"
}

test "the shortcut for a plain name gives what Unicode's rules would" (text: Text) {
  for sample in [text] + List.filled_by(128, byte => "A{Char(u8(byte))}z") {
    expect key(sample.replace(" ", "")) == unicode_key(sample.replace(" ", ""))
  }
}
