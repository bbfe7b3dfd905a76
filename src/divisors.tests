test "gcd agrees with the library's" (a: Positive, b: Positive) {
  expect gcd(a, b) == a.gcd(b) and gcd(a, 0) == a
}
