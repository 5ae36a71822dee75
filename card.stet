// Whether a customer's card can be charged.

import ./events { CardChange }

pub type Card = good | out_of_funds | expired

// Returns none if the change can't happen to such a card.
pub table changed_card(card: Card, change: CardChange) -> Card? {
  _                      | :replace          => :good
  :good or :out_of_funds | :expire           => :expired
  :good                  | :run_out_of_funds => :out_of_funds
  :out_of_funds          | :top_up           => :good
  _                      | _                 => none
}
