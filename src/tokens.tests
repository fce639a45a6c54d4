test "each address has its own token, and gets a new one when the server restarts" {
  tokens = Tokens()
  expect tokens.for_address(:v4(1)) == tokens.for_address(:v4(1))
  expect tokens.for_address(:v4(1)) != tokens.for_address(each(addr.Addr.v4(2), addr.Addr.v6(0, 1)))
  expect tokens.for_address(:v4(1)) != Tokens().for_address(:v4(1))
}

test "a token doesn't come back in a thousand restarts" {
  expect Set.of(List.filled_by(1000, _ => Tokens().for_address(:v4(1)))).size == 1000
}
