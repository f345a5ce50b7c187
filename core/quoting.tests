test quoted {
  ""          => `""`
  "a, b/~"    => `"a, b/~"`
  "a\n\"b"    => `"a\x0a\x22b"`
  `\x22`      => `"\x5cx22"`
  "é\u{7f}\0" => `"\xc3\xa9\x7f\x00"`
}
