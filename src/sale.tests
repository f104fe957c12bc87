import ./money { Rate }
import ./samples { date_of, deposit, deposited, signed }

test "interest runs from the day after the settlement date" {
  sale = deposited(due: 10)
  expect sale.interest(date_of(9)) == 0 and sale.interest(date_of(10)) == 0
  expect sale.interest(date_of(11)) == 200
  expect sale.amount_due(date_of(17)) == 731_400
}

test "interest is rounded once, and not each day" {
  sale = signed(due: 10)
  expect sale.interest(date_of(11)) == 219.18
  expect sale.interest(date_of(20)) == 2_191.78
}

test "a deposit that comes after the settlement date doesn't cancel the interest on it" {
  sale = Sale { ..signed(due: 10), deposits: [deposit(36_500, 12)] }
  expect sale.interest(date_of(12)) == signed(due: 10).interest(date_of(12))
  expect sale.interest(date_of(13)) == signed(due: 10).interest(date_of(13)) - 10
}

test "the largest contract can be late until the calendar ends" {
  contract = Contract {
    ..signed(due: 0).contract,
    price: 1_000_000_000,
    late_interest_percent: 100,
  }

  last_day = Date.of(9999, 12, 31) else panic("that's a date")
  expect Sale { contract }.interest(last_day) == 7_978_131_506_849.32
}

type SmallDay = Int where 0 <= it <= 40
type Cents = Int where 1 <= it <= 3_500_000

test "interest agrees with adding up what's unpaid each night" (
  due: SmallDay,
  today: SmallDay,
  rate: Rate,
  payments: [(Cents, SmallDay); 2],
) {
  sale = Sale {
    contract: Contract { ..signed(due).contract, late_interest_percent: rate },
    deposits: payments.map(((cents, day)) => deposit(Aud.units(cents), day)),
  }

  var unpaid_cents = 0
  for night in due..today {
    unpaid_cents += 80_000_000
    for (cents, day) in payments {
      if day <= night { unpaid_cents -= cents }
    }
  }

  // The rate is in thousandths of a percent a year, and half a cent is rounded up.
  divisor = 365 * 100 * 1_000
  expect sale.interest(date_of(today)).units == (unpaid_cents * rate.units + divisor / 2) / divisor
}

test "a default notice waits for the days of grace" {
  sale = signed(due: 10)
  expect sale.notice_day(:deposit) == date_of(3) and sale.notice_day(:settlement) == date_of(13)
  expect not sale.may_issue_notice(:settlement, date_of(12))
  expect sale.may_issue_notice(:settlement, date_of(13))
  expect sale.may_issue_notice(:deposit, date_of(3))
  expect not deposited(due: 10).may_issue_notice(:deposit, date_of(3))
}
