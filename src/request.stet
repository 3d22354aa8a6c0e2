// What a broker can ask of a symbol's book, and what it can be told. A request keeps this shape all
// the way from its line to the symbol's owner.
import ./book { Change, Fill, Page, Traded }
import ./order { Order }
import ./refusal { Refusal }

pub data Request { symbol: Text, action: Action }

pub type Action =
  | change(id: Text, change: Change)
  | cancel_all
  | look_up(id: Text)
  | list(after: Text)  // Every id sorts after "", so that lists from the first.
  | fill(id: Text)
  | traded

// Each action has an answer of its own, and any may be refused.
pub type Answer =
  | changed(is_firm: Bool)
  | canceled(count: Size)
  | found(Order)
  | listed(Page)
  | filled(Fill)
  | traded(Traded)
  | refused(Refusal)
