const over = Standing {
  has_first_submitted: true,
  has_second_submitted: true,
  has_closing_rates: true,
  gross_unexplained: 5001,
  limit: 5000,
  can_be_carried: true,
}

expect obstacle(over) == :over_limit
expect obstacle(Standing { ..over, limit: 5001 }) is none
expect obstacle(Standing { ..over, limit: 5001, can_be_carried: false }) == :too_much_to_carry
expect obstacle(Standing { ..over, can_be_carried: false }) == :over_limit

test "figures aren't argued over until the lines and the rates are in" {
  no_rates = Standing { ..over, has_closing_rates: false }
  expect obstacle(no_rates) == :no_closing_rates
  expect obstacle(Standing { ..no_rates, has_second_submitted: false }) == :not_submitted(:second)
}

const waiting = Waiting { first: 1, second: 5000 }

test step_past {
  :not_submitted(:second), waiting => Step { party: :second, action: :submit }
  :no_closing_rates, waiting       => Step { party: :controller, action: :publish_rates }
  :over_limit, waiting             => Step { party: :second, action: :resolve }
  :too_much_to_carry, waiting      => Step { party: :second, action: :resolve }
}
