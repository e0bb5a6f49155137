const over = Standing {
  has_first_submitted: true,
  has_second_submitted: true,
  has_closing_rates: true,
  gross_unexplained: 5001,
  limit: 5000,
  can_be_carried: true,
  waiting: Waiting { first: 1, second: 5000 },
}

expect obstacle(over) == Step { party: :second, action: :resolve }
expect obstacle(Standing { ..over, limit: 5001 }) is none
expect obstacle(Standing { ..over, limit: 5001, can_be_carried: false }) == obstacle(over)

test "figures aren't argued over until the lines and the rates are in" {
  no_rates = Standing { ..over, has_closing_rates: false }
  expect obstacle(no_rates) == Step { party: :controller, action: :publish_rates }
  expect obstacle(Standing { ..no_rates, has_second_submitted: false })
    == Step { party: :second, action: :submit }
}
