test "headers are read as loosely as the client reads them" {
  head = read_head("\r\nHTTP/1.0 429\nA: \u{0}é\r\nretry-AFTER \t:\t5,\r\n 20 \r\n\nB: 1\r\n")
  expect head.headers.all("retry-after") == ["5, 20"]
  expect head.is_whole and not head.headers.has("b")
}

test "any bytes can be read as headers" (received: List<u8>) {
  _ = read_head(concat(["HTTP/1.1 429 Busy\r\n", received])).headers.all("retry-after")
}
