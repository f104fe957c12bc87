// Sales for the tests that need no server.
import time { Date }
import ./contract { Contract, Day, Label }
import ./forecast { Linked }
import ./groups { Link }
import ./money { Aud, Payment }
import ./sale { Deposit, Fund, Sale }

// Every test counts its days from 2027-03-01, which is day 0. That's the day on which a scene
// begins.
pub fn date_of(day: Int) -> Day {
  Date.of(2027, 3, 1)?.plus_days(day) else panic("that's a date")
}

pub fn deposit(amount: Payment, day: Int) -> Deposit {
  Deposit { id: "deposit", amount, received_on: date_of(day) }
}

pub fn fund(amount: Payment, day: Int) -> Fund {
  Fund { id: "fund", source: "Loan", amount, available_on: date_of(day) }
}

// A sale whose deposit of $70,000 is unpaid. Once it's paid, each late day costs $200.
pub fn signed(due: Int, address: Label = "1 Ash St") -> Sale {
  Sale {
    contract: Contract {
      address,
      vendor: "Vera",
      buyer: "Bill",
      price: 800_000,
      deposit: 70_000,
      contract_date: date_of(-1),
      deposit_due: date_of(0),
      settlement_date: date_of(due),
      late_interest_percent: 10,
      grace_days: 2,
    },
  }
}

pub fn deposited(due: Int) -> Sale { Sale { ..signed(due), deposits: [deposit(70_000, 0)] } }

// ## Chains

pub fn today() -> Date { date_of(3) }

// A sale with a balance of $730,000, to which each sale in `from` has promised $500,000.
pub fn linked(due: Int, funds: Payment, available: Int = 0, from: [Size] = []) -> Linked {
  Linked {
    id: "sale",
    sale: Sale { ..deposited(due), funds: [fund(funds, available)] },
    received: 0,
    links: from.map(at => Link { from: at, amount: 500_000 }),
  }
}

type NearDay = Int where 1 <= it <= 8
type Position = Int where 0 <= it <= 5
type Spare = a_cent_short | nothing | two_days | a_month | a_whole_promise

// One sale of four in a generated chain. It has a loan of $100,000 and a promise of as much from
// each of its sources. Its savings make up the rest of the balance, with something to `spare`.
pub data Sketch { due: NearDay, loan_day: NearDay, from: [Position; 2], spare: Spare }

pub fn Sketch.sources(self, at: Int) -> List<Int> {
  Set.of(@from.filter(from => from != at and from < 4).map(from => Int(from))).keys()
}

pub fn Sketch.savings(self, at: Int) -> Aud {
  spare: Aud = match @spare {
    :a_cent_short => -0.01
    :nothing => 0
    :two_days => 400
    :a_month => 6_000
    :a_whole_promise => 100_400
  }

  Aud(630_000 - 100_000 * @sources(at).size) + spare
}

pub fn sketched_chain(sketches: [Sketch; 4]) -> List<Linked> {
  List.filled_by(4, at => {
    sketch = sketches[at]
    funds = [fund(sketch.savings(at), 0), fund(100_000, sketch.loan_day)]
    Linked {
      id: "{at}",
      sale: Sale { ..deposited(sketch.due), funds },
      received: 0,
      links: sketch.sources(at).map(from => Link { from, amount: 100_000 }),
    }
  })
}
