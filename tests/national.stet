// Makes up a national classifieds site, with popular and rare phones, shops and many regions.

import codec
import fairprice { Amount, Condition, GuideEntry, Listing, ListingId, Phone, Rate, Ratio, SellerId }
import random { Rng }
import time { Date }
import ./sample { Sample }

pub type Site { families: List<Family>, family_shares: List<F64>, region_shares: List<F64> }

data Family { name: Text, models: List<Model> }
data Model { name: Text, dollars: F64 }

const brands: List<Text> = ["Galaxy A", "Moto G", "iPhone ", "Redmi Note ", "Xperia ", "TCL "]
const editions: List<Text> = ["", " Plus", " Pro", " Lite", " Edición Max"]

const regions: List<Text> = [
  "Buenos Aires",
  "Ciudad Autónoma de Buenos Aires",
  "Córdoba",
  "Santa Fe",
  "Mendoza",
  "Tucumán",
  "Salta",
  "Entre Ríos",
  "Misiones",
  "Corrientes",
  "Chaco",
  "Santiago del Estero",
  "San Juan",
  "Jujuy",
  "Río Negro",
  "Neuquén",
  "Formosa",
  "Chubut",
  "San Luis",
  "Catamarca",
  "La Rioja",
  "La Pampa",
  "Santa Cruz",
  "Tierra del Fuego",
]

const sizes: [u16; 8] = [64, 64, 128, 128, 128, 256, 256, 512]

const conditions: [Condition; 8] = [
  :for_parts,
  :worn,
  :worn,
  :good,
  :good,
  :good,
  :like_new,
  :like_new,
]

const jokes: List<Amount> = [0, 1, 1, 123, 999, 1111, 1234, 12_345, 99_999, 999_999_999, 50]
const shops = 500

pub fn Site.new(edit rng: Rng, family_count: Size) -> Site {
  families = List.filled_by(family_count, number => {
    name = "{brands[number % brands.size]}{10 + number}"
    dollars = 120.0 + 700.0 * rng.float()
    models = editions[..3 + rng.below(3)].map(edition => Model {
      name: name + edition,
      dollars: dollars * (0.85 + 0.3 * rng.float()),
    })

    Family { name, models }
  })

  Site { families, family_shares: shares(family_count), region_shares: shares(regions.size) }
}

// Returns the running totals of 1, 1/2, 1/3 and so on.
fn shares(count: Size) -> List<F64> {
  var total = 0.0
  List.filled_by(count, at => {
    total += 1.0 / F64(at + 1)
    total
  })
}

fn by_popularity(edit rng: Rng, totals: [F64]) -> Int {
  point = rng.float() * totals[totals.size - 1]
  totals.partition_point(total => total < point)
}

pub fn Site.day(self, edit rng: Rng, today: Date, size: Size) -> Sample {
  var listings = List<Listing>()
  listings.reserve_exact(size)
  for at in 0..size {
    var listing = @any_listing(edit rng, today, at, size)
    if at > 0 and rng.chance(0.2) { listing = repost(edit rng, listings[rng.below(at)], listing) }

    listings.push(listing)
  }

  rng.shuffle(edit listings)

  var rates = List<Rate>()
  for age in 0..130 {
    date = today.plus_days(-age) else panic("that's a date")
    if date.weekday() <= 5 {
      rates.push(Rate { currency: "ARS", date, per_base: Ratio(pesos_per_dollar(age)) })
    }
  }

  Sample { listings, rates, today }
}

// A guide to every model, storage size and condition that's listed.
pub fn Site.guide(self) -> List<GuideEntry> {
  var entries = List<GuideEntry>()
  for size in sizes { entries.push(:storage(none, size, 1152 + Int(size))) }
  for condition in Condition.all {
    entries.push(:condition(none, condition, 40 + 15 * Int(condition.grade)))
  }

  for family in @families {
    for model in family.models {
      dollars = model.dollars.to_int() else panic("it's a few hundred")

      // allow(slow-guard): a name is a few bytes.
      entries.push(:model(family.name, model.name, dollars))
    }
  }

  entries
}

// One in twenty is a model that nobody has listed.
pub fn Site.phone_to_appraise(self, edit rng: Rng) -> Phone {
  (phone, _) = @any_phone(edit rng)

  // allow(slow-guard): a name is a few bytes.
  if rng.chance(0.05) { Phone { ..phone, model: "{phone.family} Ultra" } } else { phone }
}

// Returns a phone and its value in dollars.
fn Site.any_phone(self, edit rng: Rng) -> (Phone, F64) {
  family = @families[by_popularity(edit rng, @family_shares)]
  model = family.models[rng.below(family.models.size)]
  region = regions[by_popularity(edit rng, @region_shares)]
  phone = Phone {
    // allow(slow-guard): a name is a few bytes.
    family: spelled(edit rng, family.name),
    // allow(slow-guard): a name is a few bytes.
    model: spelled(edit rng, model.name),
    storage_gb: sizes[rng.below(8)],
    condition: conditions[rng.below(8)],
    region: spelled(edit rng, region),
  }

  wear = 0.4 + 0.15 * F64(phone.condition.grade)
  (phone, model.dollars * wear * (0.9 + F64(phone.storage_gb) / 1280.0))
}

fn spelled(edit rng: Rng, name: Str) -> Text {
  match rng.below(30) {
    0 => name.lower_ascii()
    1 => name.upper_ascii()
    2 => " {name} "
    3 => name.replace("ó", "o").replace("í", "i").replace("á", "a").replace("é", "e")
    else => name
  }
}

fn Site.any_listing(self, edit rng: Rng, today: Date, at: Int, size: Size) -> Listing {
  (phone, value) = @any_phone(edit rng)
  age = if rng.chance(0.8) { rng.below(40) } else { rng.below(121) }
  dollars = (value * (0.2 * rng.normal()).exp()).to_int() else panic("it's a few hundred")
  in_pesos = rng.chance(0.75)
  honest = Amount(if in_pesos { dollars * pesos_per_dollar(age) / 1000 * 1000 } else { dollars })
  seller = if rng.chance(0.2) { rng.below(shops) } else { shops + rng.below(size * 3 / 5 + 1) }
  Listing {
    id: ListingId(1_400_000_000 + 37 * at),
    seller: SellerId(70_000_000 + 11 * seller),
    phone,
    price: if rng.chance(0.08) { jokes[rng.below(jokes.size)] } else { honest },
    currency: if in_pesos { "ARS" } else { "USD" },
    posted: today.plus_days(-age) else panic("that's a date"),
    fingerprint: if rng.chance(0.3) { fingerprint(edit rng) } else { "" },
  }
}

fn fingerprint(edit rng: Rng) -> Text { codec.hex(List.filled_by(16, _ => u8(rng.below(256)))) }

// Most reposts are new advertisements by the same seller. Some keep their id, and some of those
// with a fingerprint come from another account.
fn repost(edit rng: Rng, original: Listing, fresh: Listing) -> Listing {
  has_moved = original.fingerprint != "" and rng.chance(0.5)
  Listing {
    ..original,
    id: if rng.chance(0.25) { original.id } else { fresh.id },
    seller: if has_moved { fresh.seller } else { original.seller },
    posted: fresh.posted,
  }
}

fn pesos_per_dollar(age_days: Int) -> Int { 1500 - 2 * age_days }
