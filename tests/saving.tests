import expiring { Amount, Demand }
import json { Json }
import ./samples { Ask, Sample, amount_of, demands_of, portion }

data Account is Json { balance: Amount, booked: List<Demand> }

fn read_balance(portions: Str) -> Amount? {
  json.try_decode<Account>(`{"booked":[],"balance":[` + portions + "]}")?.balance
}

test "a caller's record reads back as it was saved" (samples: List<Sample>, asks: List<Ask>) {
  account = Account { balance: amount_of(samples), booked: demands_of(asks) }
  expect json.decode<Account>(json.encode(account)) == account
}

test "saved portions are merged as they're read" {
  half = `{"units":2,"starts":0,"expires":5}`
  expect read_balance("{half},{half}") == Amount.of([portion(4, 0, 5)])
}

test "a saved amount that breaks a rule is refused" {
  most = `{"units":9223372036854775807,"starts":0,"expires":5}`
  expect read_balance(most) is not none
  expect read_balance("{most},{most}") is none
  expect read_balance(`{"units":-1,"starts":0,"expires":5}`) is none
  expect read_balance(`{"units":1,"starts":5,"expires":5}`) is none
}

test "a saved portion with no expiry never expires" {
  expect read_balance(`{"units":1,"starts":5}`) == Amount.of([portion(1, 5, none)])
}
