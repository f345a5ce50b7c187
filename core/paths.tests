test parse {
  "a"       => [:name("a")]
  "a/../b"  => [:name("a"), :up, :name("b")]
  "./a//b/" => [:stay, :name("a"), :name("b")]
  ".../..a" => [:name("..."), :name("..a")]
  `..\é`    => [:name(`..\é`)]
}

test "a path has to be relative and well formed" {
  expect parse(each("/", "/a", "//a")) fails :absolute_path
  expect parse(each("", "..\0/a")) fails :invalid_path
}
