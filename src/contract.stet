// A contract of sale, as it was signed.
import json { Json }
import time { Date }
import unicode
import ./money { Amount, Aud, Rate }

pub type Label = Text
  where not it.is_blank() and it.char_count() <= 200, "must have 1 to 200 characters"

// A date that someone enters. The range catches a mistyped year.
pub type Day = Date where 2000 <= it.year <= 2999, "must be in the years 2000 to 2999"

pub type GraceDays = Int where 0 <= it <= 365
pub type RemedyDays = Int where 1 <= it <= 365

// `grace_days` is how long the vendor must wait, after a missed date, to issue a default notice.
// `remedy_days` is how long that notice then gives the buyer.
pub data Contract {
  address: Label,
  vendor: Label,
  buyer: Label,
  price: Amount,
  deposit: Amount,
  contract_date: Day,
  deposit_due: Day,
  settlement_date: Day,
  late_interest_percent: Rate,
  grace_days: GraceDays = 0,
  remedy_days: RemedyDays = 14,
}
  where 0 < price, "the price must be more than 0",
    deposit <= price, "the deposit can't be more than the price",
    contract_date <= deposit_due <= settlement_date,
    "the deposit must be due between the contract date and the settlement date"

pub Contract is Json

// A credit comes off what's due at settlement, and never off the deposit.
pub fn Contract.max_credit(self) -> Aud { @price - @deposit }

pub fn Contract.last_day_to_remedy(self, served_on: Day) -> Date {
  served_on.plus_days(@remedy_days) else panic("a notice is served before 3000")
}

// A contract's date and its address, without letter case or spare spaces. Two entries that share
// these are the same contract.
pub type Identity = (Date, Text)

pub fn Contract.identity(self) -> Identity {
  (@contract_date, unicode.words(unicode.name_key(@address)).join(" "))
}
