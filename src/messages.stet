// What the nodes say to each other. Any message may be lost, repeated or overtaken.
import ./board { Board }
import ./rota { PersonId }
import ./trade { Outcome, Refusal, Trade }

pub type ToPhone = offers(Board) | reserve(Trade) | decided(Trade, Outcome)

// `refused` is a member's answer to a request that they can't take their part in. With the reason
// `withdrawn`, it's also how they ask to call off a trade that they've reserved a shift for. Either
// way the trade collides, unless the store has already decided it.
pub type ToStore = reserved(Trade) | refused(Trade, Refusal)

pub type Letter =
  | to_phone(to: PersonId, message: ToPhone)
  | to_store(from: PersonId, message: ToStore)

pub fn ToStore.trade(self) -> read Trade {
  match self {
    :reserved(trade) | :refused(trade, _) => trade
  }
}
