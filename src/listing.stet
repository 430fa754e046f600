// What a caller tells the package about phones and their advertisements.

import time { Date }
import ./money { Amount, Currency }

pub type ListingId = distinct Int
pub type SellerId = distinct Int

// Blank names would make unrelated phones look alike.
pub type Name = Text where not it.is_blank()

// Phones are compared only if their grades are at most 1 apart, so one that's sold for parts is
// never compared with one that works.
pub table Condition | grade: u8 {
  for_parts         | 0
  worn              | 2
  good              | 3
  like_new          | 4
}

// Names and regions are matched whatever their case, accents and outer spaces.
pub data Phone {
  family: Name,  // Models that sell for similar prices, such as "Galaxy A5x".
  model: Name,
  storage_gb: u16,
  condition: Condition,
  region: Text,
}

pub data Listing {
  id: ListingId,
  seller: SellerId,
  phone: Phone,
  price: Amount,
  currency: Currency,
  posted: Date,
  // Identifies the physical phone, as a hash of its IMEI does, if it's known.
  fingerprint: Text = "",
}
