test "each address has its own token, and gets a new one when the server restarts" {
  tokens = Tokens()
  expect tokens.for_address(:v4(1)) == tokens.for_address(:v4(1))
  expect tokens.for_address(:v4(1)) != tokens.for_address(each(addr.Addr.v4(2), addr.Addr.v6(0, 1)))
  expect tokens.for_address(:v4(1)) != Tokens().for_address(:v4(1))
}
