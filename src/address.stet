// What tells one server from another.

// A server's scheme, host, port and path, spelled one way, so that `==` says if two are the same.
// It has nothing from a `?` on, which may hold a key, so it's safe to save and to show.
pub type Address = distinct Text

// `url` is one that `web.site` has accepted.
pub fn of(url: Str) -> Address {
  some(UrlParts { scheme: some(raw_scheme), host: some(host), port, path, .. }) =
    Url.raw_parts(url) else panic("a server's URL has a scheme and a host")
  scheme = raw_scheme.lower_ascii()
  default_port = if scheme == "https" { 443 } else { 80 }
  port_text = if port is some(number) and number != default_port { ":{number}" } else { "" }
  Address("{scheme}://{host.lower_ascii()}{port_text}{path.trim_suffix("/")}")
}
