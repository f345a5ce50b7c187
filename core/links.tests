test stays_inside {
  "a/b", 0         => true
  ".", 0           => true
  "..", 0          => false
  "../a", 1        => true
  "./.././../a", 2 => true
  "./.././../a", 1 => false
  "a/../b", 9      => false
  "/a", 9          => false
}
