// Suggests an asking price for a used phone, from the listings of comparable ones.

pub module

import ./src/money

pub type Amount = money.Amount
pub type Currency = money.Currency
pub type Ratio = money.Ratio
pub type Rate = money.Rate
pub type Rates = money.Rates
pub type RateFault = money.RateFault
pub type BadRate = money.BadRate
