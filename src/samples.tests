// Sales for the tests that need no server.
import time { Date }
import ./contract { Contract, Day }
import ./money { Payment }
import ./sale { Deposit, Fund, Sale }

// Days after the 31st run on into April.
pub fn march(day: Int) -> Day {
  Date.of(2027, 2, 28)?.plus_days(day) else panic("that's a date")
}

pub fn deposit(amount: Payment, day: Int) -> Deposit {
  Deposit { id: "deposit", amount, received_on: march(day) }
}

pub fn fund(amount: Payment, day: Int) -> Fund {
  Fund { id: "fund", source: "Loan", amount, available_on: march(day) }
}

// A sale whose deposit of $70,000 is unpaid. Once it's paid, each late day costs $200.
pub fn signed(due: Int) -> Sale {
  Sale {
    contract: Contract {
      address: "1 Ash St",
      vendor: "Vera",
      buyer: "Bill",
      price: 800_000,
      deposit: 70_000,
      contract_date: march(-1),
      deposit_due: march(0),
      settlement_date: march(due),
      late_interest_percent: 10,
      grace_days: 2,
    },
  }
}

pub fn deposited(due: Int) -> Sale { Sale { ..signed(due), deposits: [deposit(70_000, 0)] } }
