// One sale, from its auction to its settlement. Nothing here looks at another sale.
import error
import json { Json }
import time { Date }
import ./contract { Contract, Day }
import ./money { Aud, Payment }

const max_deposits = 20

pub type Side = buyer | vendor
pub Side is Json

// A payment toward the contract's deposit.
pub data Deposit { id: Text, amount: Payment, received_on: Day }

pub data Sale { contract: Contract, deposits: List<Deposit> = [] }
  where deposits.size <= max_deposits, deposits.sum(paid => paid.amount) <= contract.deposit

// ## The deposit

pub fn Sale.deposit_paid(self) -> Aud { @deposits.sum(paid => paid.amount) }

pub fn Sale.deposit_owing(self) -> Aud { @contract.deposit - @deposit_paid() }

// What's left of the price, including any of the deposit that hasn't been paid.
pub fn Sale.balance(self) -> Aud { @contract.price - @deposit_paid() }

pub fn Sale.add_deposit(edit self, take deposit: Deposit, today: Date) {
  if deposit.received_on > today {
    fail error.conflict("a deposit is recorded once it has been received", code: "in_the_future")
  }

  if deposit.amount > @deposit_owing() {
    fail error.conflict("that's more than is owing on the deposit", code: "deposit_overpaid")
  }

  if @deposits.size >= max_deposits {
    fail error.conflict("a deposit has at most {max_deposits} payments", code: "too_many")
  }

  @deposits.push(deposit)
}

pub fn Sale.remove_deposit(edit self, deposit_id: Str) {
  at = error.found(@deposits.find_where(deposit => deposit.id == deposit_id))
  _ = @deposits.remove(at)
}
