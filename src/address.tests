test "case in the scheme and host, a default port, a closing slash and a query are ignored" {
  (scheme, port) = each(("http", 80), ("https", 443))
  path = each("", "/v1")
  origin = each("{scheme}://noise.example", "{scheme.upper_ascii()}://Noise.EXAMPLE")
  url = origin + each("", ":{port}") + path + each("", "/") + each("", "?", "?key=a/b?c/")
  expect of(url) == Address("{scheme}://noise.example{path}")
}

test "any other difference makes another address" {
  urls = [
    "http://noise.example",
    "https://noise.example",
    "http://noise.example:443",
    "https://noise.example:80",
    "http://noise.example:8080",
    "http://trial.example",
    "http://noise.example/v1",
    "http://noise.example/V1",
    "http://noise.example/v1//",
    "http://noise.example/v1/trial",
    "http://localhost",
    "http://127.0.0.1",
    "http://[::1]",
    "http://[::1]:81",
    "http://[::1:81]",
  ]
  for index, url in urls {
    for earlier in urls[..index] { expect of(url) != of(earlier) }
  }
}
