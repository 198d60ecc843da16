import codec

// The zlib library decodes these streams to the same texts.
test "literals and repeats are packed" {
  expect codec.hex(zlib("")) == "7801030000000001"
  expect codec.hex(zlib("abcabcabcabcabc")) == "78014b4c4a4646002df505bf"
}

test "a file has its signature, header and end" {
  file = codec.hex(encode(1, 1, [Color { red: 255, green: 0, blue: 0 }]))
  expect file.starts_with("89504e470d0a1a0a0000000d4948445200000001000000010802000000907753de")
  expect file.ends_with("0000000049454e44ae426082")
}

test "a plain picture is small" {
  expect encode(500, 500, List.filled(500 * 500, Color { red: 9, green: 99, blue: 199 })).size
    < 10_000
}
