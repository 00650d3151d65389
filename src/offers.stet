// What a caller wants, and the money that they hold up for it.
import random { Rng }
import ./cash { Cash, Piece }
import ./till { Bags, Order }

// `weight` is how common this offer is, compared with the others.
type Offer { bags: Bags, payment: List<Piece>, weight: F64 }

// Only the first five bring in coins, and the rest take more out.
const all_offers: List<Offer> = [
  Offer { bags: 1, payment: [:two, :one], weight: 10.0 },
  Offer { bags: 1, payment: [:one, :one, :one], weight: 2.0 },
  Offer { bags: 2, payment: [:two, :two, :two], weight: 4.0 },
  Offer { bags: 2, payment: [:five, :one], weight: 3.0 },
  Offer { bags: 3, payment: [:five, :two, :two], weight: 2.0 },
  Offer { bags: 1, payment: [:five], weight: 21.0 },
  Offer { bags: 1, payment: [:ten], weight: 12.0 },
  Offer { bags: 1, payment: [:twenty], weight: 7.0 },
  Offer { bags: 1, payment: [:fifty], weight: 2.0 },
  Offer { bags: 2, payment: [:five, :two], weight: 4.0 },
  Offer { bags: 2, payment: [:ten], weight: 13.0 },
  Offer { bags: 2, payment: [:twenty], weight: 6.0 },
  Offer { bags: 3, payment: [:ten], weight: 7.0 },
  Offer { bags: 3, payment: [:twenty], weight: 4.0 },
  Offer { bags: 3, payment: [:fifty], weight: 3.0 },
]

pub fn draw_order(name: Str, edit rng: Rng) -> Order {
  offer = draw_offer(all_offers, edit rng)
  Order { name, bags: offer.bags, payment: Cash.of(offer.payment) }
}

// Draws only the payment, for someone who already knows how many bags they want.
pub fn draw_order_for(name: Str, bags: Bags, edit rng: Rng) -> Order {
  claim result.name == name and result.bags == bags

  choices = all_offers.filter(offer => offer.bags == bags)
  Order { name, bags, payment: Cash.of(draw_offer(choices, edit rng).payment) }
}

fn draw_offer(choices: [Offer], edit rng: Rng) -> read Offer {
  pick = rng.weighted(choices.map(offer => offer.weight)) else panic("the offers have weights")
  choices[pick]
}
