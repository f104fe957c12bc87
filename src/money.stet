// Australian dollars, exact to the cent.

pub type Aud = Decimal(2)

// An amount that someone enters. The limit is far above the price of any home.
pub type Amount = Aud where 0 <= it <= 1_000_000_000
pub type Payment = Aud where 0 < it <= 1_000_000_000

// Percent a year.
pub type Percent = Decimal(3)
pub const whole: Percent = 100
pub type Rate = Percent where 0 <= it <= whole
