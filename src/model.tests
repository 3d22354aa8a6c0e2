// A slow, plain auction for tests to compare with. It's written from SPEC.md and README.md, tries
// every price, and calls none of the server's code.

// The model only knows prices up to this many cents.
const top_price = 9

pub type Cents = Int where 1 <= it <= top_price
pub type Shares = Int where 1 <= it <= 4
pub type Slot = Int where 0 <= it <= 2  // With so few ids, steps often name the same order.
pub type Broker = ann | bob

pub type Move =
  | buy(Shares, Cents)
  | sell(Shares, Cents)
  | amend(Shares, Cents)
  | cancel
  | cancel_all

pub data Step { broker: Broker, slot: Slot, move: Move }

pub data Resting {
  broker: Broker,
  slot: Slot,
  is_buy: Bool,
  shares: Shares,
  limit: Cents,
  is_firm: Bool = false,
}

pub data Figures { price: Int, matched: Int, imbalance: Int }
pub data Auction { reference: Cents, orders: List<Resting> = [] }  // the earliest order first

fn Auction.figures_at(self, price: Int) -> Figures {
  buying = @orders.filter(order => order.is_buy and order.limit >= price).sum(order => order.shares)
  selling =
    @orders.filter(order => not order.is_buy and order.limit <= price).sum(order => order.shares)
  Figures { price, matched: min(buying, selling), imbalance: buying - selling }
}

pub fn Auction.figures(self) -> Figures? {
  var left = List.filled_by(top_price, at => @figures_at(at + 1))
  most = try left.map(figures => figures.matched).max()
  if most == 0 { return none }
  left.retain(figures => figures.matched == most)
  least = try left.map(figures => figures.imbalance.abs()).min()
  left.retain(figures => figures.imbalance.abs() == least)
  nearest = try left.map(figures => (figures.price - @reference).abs()).min()
  left.retain(figures => (figures.price - @reference).abs() == nearest)
  [winner] = left else panic("the three tests left a tie")
  winner
}

// Returns each order with the shares that it would trade, if the auction closed now.
pub fn Auction.fills(self) -> List<(Resting, Int)> {
  figures = @figures() else return @orders.map(order => (order, 0))
  var fills = List<(Resting, Int)>()
  for is_buy in [true, false] {
    var left = figures.matched
    side = @orders.filter(order => order.is_buy == is_buy)
    for order in side.sorted_by(order => if is_buy { -order.limit } else { order.limit }) {
      may_trade = if is_buy { order.limit >= figures.price } else { order.limit <= figures.price }
      shares = if may_trade { min(left, order.shares) } else { 0 }
      fills.push((order, shares))
      left -= shares
    }
  }

  fills
}

// Whether the order that this step names is firm.
pub fn Auction.is_firm(self, step: Step) -> Bool {
  @orders.any(order => order.broker == step.broker and order.slot == step.slot and order.is_firm)
}

pub fn Auction.count(self, broker: Broker) -> Size {
  @orders.count(order => order.broker == broker)
}

// Takes the step, or returns the code of its refusal.
pub fn Auction.play(edit self, step: Step, is_in_window: Bool) -> Text? {
  Step { broker, slot, move } = step
  found = @orders.find_where(order => order.broker == broker and order.slot == slot)
  before = @figures()
  if move is :buy(shares, limit) | :sell(shares, limit) {
    if found is not none { return "duplicate-order" }
    @orders.push(Resting { broker, slot, is_buy: move is :buy(_, _), shares, limit })
    has_widened = (@figures()?.imbalance else 0).abs() > (before?.imbalance else 0).abs()
    @orders[@orders.size - 1].is_firm = is_in_window and has_widened
    return none
  }

  if move is :cancel_all {
    if @orders.any(order => order.broker == broker and order.is_firm) { return "firm-order" }
    others = @orders.filter(order => order.broker != broker)
    return @become(Auction { reference: @reference, orders: others }, is_in_window)
  }

  at = found else return "unknown-order"
  if @orders[at].is_firm { return "firm-order" }
  var next = copy self
  if move is :amend(shares, limit) {
    next.orders[at] = Resting { ..@orders[at], shares, limit }
    if limit != @orders[at].limit or shares > @orders[at].shares {
      amended = next.orders.remove(at)
      next.orders.push(amended)
    }
  } else {
    _ = next.orders.remove(at)
  }

  @become(next, is_in_window)
}

// Takes the result of a cancel or an amendment, or returns the code of its refusal.
fn Auction.become(edit self, take next: Auction, is_in_window: Bool) -> Text? {
  before = @figures()
  after = next.figures()
  if is_in_window and before is not none and after is none { return "last-match" }
  if is_in_window and (after?.imbalance else 0).abs() > (before?.imbalance else 0).abs() {
    return "widens-imbalance"
  }

  self = next
  none
}
