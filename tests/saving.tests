import bytes { Bytes }
import codec
import expiring { Amount, CarryOver, Demand, Outcome, Shortfall, TooLate }
import json { Json }
import ./samples {
  Ask, Sample, amount_of, carried_five, carry_over, december_grant, demand, demands_of, emptied,
  one_year, portion, report, year_end,
}

data Account is Json { balance: Amount, booked: List<Demand> }

fn read_balance(portions: Str) -> Amount? {
  json.try_decode<Account>(`{"booked":[],"balance":[` + portions + "]}")?.balance
}

test "a caller's record reads back as it was saved" (samples: List<Sample>, asks: List<Ask>) {
  account = Account { balance: amount_of(samples), booked: demands_of(asks) }
  expect json.decode<Account>(json.encode(account)) == account
}

// Callers have files in this form, so renaming a field would leave them unable to read those.
test "the saved form doesn't change" {
  saved = `{"balance":[{"units":2,"starts":-1,"expires":5},{"units":3,"starts":4}],`
    + `"booked":[{"units":1,"at":6}]}`
  balance = Amount.of([portion(3, 4, none), portion(2, -1, 5)])
  account = Account { balance, booked: [demand(1, 6)] }
  expect json.encode(account) == saved
  expect json.decode<Account>(saved) == account
}

test "saved portions are merged as they're read" {
  half = `{"units":2,"starts":0,"expires":5}`
  expect read_balance("{half},{half}") == Amount.of([portion(4, 0, 5)])
}

test "a saved amount that breaks a rule is refused" {
  most = `{"units":9223372036854775807,"starts":0,"expires":5}`
  expect read_balance(most) is not none
  expect read_balance("{most},{most}") is none
  expect read_balance(`{"units":-1,"starts":0,"expires":5}`) is none
  expect read_balance(`{"units":1,"starts":5,"expires":5}`) is none
}

test "a refusal says what's wrong with the saved record" {
  most = `{"units":9223372036854775807,"starts":0}`
  (portions, demands, reason) = each(
    ("{most},{most}", "", `"balance": must have no more units than an Int can hold`),
    (`{"units":1,"starts":5,"expires":5}`, "", `"balance[0]": must expire after it starts`),
    ("", `{"units":-1,"at":0}`, `"booked[0].units": must be at least 0`),
  )

  saved = `{"balance":[` + portions + `],"booked":[` + demands + "]}"
  expect json.decode<Account>(saved) fails e and "{e}" == reason
}

test "a saved portion with no expiry never expires" {
  expect read_balance(`{"units":1,"starts":5}`) == Amount.of([portion(1, 5, none)])
}

test "only a strict reader notices a misspelled expiry" {
  saved = `{"balance":[{"units":1,"starts":0,"expiry":5}],"booked":[]}`
  expect json.decode<Account>(saved).balance == Amount.of([portion(1, 0, none)])
  expect json.decode_strict<Account>(saved) fails json.Error { path: "balance[0].expiry", .. }
}

data Balance is Json, Bytes { balance: Amount }

test "an amount is saved with its past, after its portions" {
  balance = carried_five()
  saved = `{"balance":[{"units":5,"starts":0,"expires":455},`
    + `{"units":0,"starts":365,"carried_through":365}]}`
  expect json.encode(Balance { balance }) == saved

  restored = json.decode_strict<Balance>(saved).balance
  expect restored.portions == balance.portions and restored.carried_through() == 365
}

test "an empty amount that's saved and read back is still too late for canceled leave" {
  saved = Balance { balance: emptied() }
  restored = each(
    json.try_decode<Balance>(json.encode(saved)),
    bytes.try_decode<Balance>(bytes.encode(saved)),
  ) else panic("it should read back")

  expect restored.balance == Amount.empty()
  late = restored.balance.plus(one_year(5))
  expect late.spare_under(370, [], [year_end]) fails TooLate { ends: 365 }
}

test "an amount that was saved before amounts had a past has been through no carry-over" {
  five = read_balance(`{"units":5,"starts":0,"expires":455}`) else panic("it should read")
  more = five.plus(december_grant())
  expect more.advance_to_under(370, [year_end]).0.remaining.total() == 7

  saved = codec.from_hex("81710aa203846d7cb40df9050019c7010304e0") else panic("it's hex")
  restored = bytes.try_decode<Balance>(saved) else panic("it should read")
  expect restored.balance.portions == [portion(5, 0, 455), portion(3, 4, none)]
  expect restored.balance.carried_through() is none
}

test "of several saved pasts, the latest counts" {
  pasts = [7, 9, 8].map(ends => `{"units":0,"starts":0,"carried_through":` + "{ends}}")
  expect read_balance(pasts.join(","))?.carried_through() == 9
}

data Plan is Json { carry_overs: List<CarryOver> }

test "carry-overs are saved in a caller's record, and read back" {
  saved = `{"carry_overs":[{"starts":0,"ends":365,"cap":5,"expires":455},`
    + `{"starts":365,"ends":730,"cap":0}]}`
  plan = Plan { carry_overs: [carry_over(0, 365, 5, 455), carry_over(365, 730, 0, none)] }
  expect json.encode(plan) == saved
  expect json.decode<Plan>(saved) == plan
}

test "a saved carry-over that breaks a rule is refused, with the reason" {
  (bad, reason) = each(
    (`{"starts":0,"ends":365,"cap":-1,"expires":455}`, `"carry_overs[0].cap": must be at least 0`),
    (
      `{"starts":365,"ends":365,"cap":5,"expires":455}`,
      `"carry_overs[0]": must end after it starts`,
    ),
    (
      `{"starts":0,"ends":365,"cap":5,"expires":365}`,
      `"carry_overs[0]": must expire after it ends`,
    ),
  )

  expect json.decode<Plan>(`{"carry_overs":[` + bad + "]}") fails e and "{e}" == reason
}

test "only a strict reader notices a carry-over's misspelled expiry" {
  saved = `{"carry_overs":[{"starts":0,"ends":365,"cap":5,"expiry":455}]}`
  expect json.decode_strict<Plan>(saved) fails json.Error { path: "carry_overs[0].expiry", .. }

  plan = json.decode<Plan>(saved).carry_overs
  expect plan == [carry_over(0, 365, 5, none)]

  (aged, reports) = one_year(25).advance_to_under(500, plan)
  expect aged.remaining.portions == [portion(5, 0, none)]
  expect reports == [report(365, 5, 20)]
}

data Booking is Json { outcome: Outcome, shortfalls: List<Shortfall> }

test "a shortfall is saved as its three numbers, and keeps its wording" {
  (outcome, shortfalls) = one_year(25).subtract_partly([demand(26, 350)], 350)
  saved = json.encode(Booking { outcome, shortfalls })
  expect saved.ends_with(`"shortfalls":[{"demand":0,"at":350,"missing":1}]}`)
  expect json.decode<Booking>(saved) == Booking { outcome, shortfalls }
  expect "{shortfalls[0]}" == "demand 0, at time 350, is short by 1"

  expect json.decode<Booking>(saved.replace(`"missing":1`, `"missing":-1`)) fails e
    and "{e}" == `"shortfalls[0].missing": must be at least 0`
}
