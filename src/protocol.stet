// Reads the lines that a client sends, and words every line that it's sent. README.md lists them.
import ./book { Change, Fill, Item, Page, Traded }
import ./depth { Indicative }
import ./market { Update }
import ./order { Order, Price, Quantity, Side }
import ./refusal { Refusal }
import ./request { Action, Answer, Request }

const max_name_size = 40

const name_characters =
  ascii_set_where(byte => byte.is_letter() or byte.is_digit() or byte is '.' | '-' | '_')

pub const bye_when_full = "BYE the server has too many connections\n"
pub const bye_when_stopping = "BYE the server is stopping\n"

type Money = Decimal(2)

// A line either asks something of a book, or changes what its connection watches.
pub type Command = ask(Request) | watch(symbol: Text) | unwatch(symbol: Text)

// Returns the token in a connection's first line.
pub fn parse_login(line: [u8]) -> Text fails Refusal {
  text = line.utf8_lossy()
  ["LOGIN", token] = text.words().list() else fail :login_required
  token
}

// Reads any later line.
pub fn parse(line: [u8]) -> Command fails Refusal {
  text = line.utf8() else fail :bad_message
  match text.words().list() {
    ["NEW", symbol, id, side, quantity, limit] =>
      ask(symbol, :change(parse_id(id), :enter(parse_order(side, quantity, limit))))
    ["AMEND", symbol, id, quantity, limit] =>
      ask(symbol, :change(parse_id(id), :amend(parse_quantity(quantity), parse_price(limit))))
    ["CANCEL", symbol, id] => ask(symbol, :change(parse_id(id), :cancel))
    ["CANCELALL", symbol] => ask(symbol, :cancel_all)
    ["ORDER", symbol, id] => ask(symbol, :look_up(parse_id(id)))
    ["LIST", symbol] => ask(symbol, :list(""))
    ["LIST", symbol, id] => ask(symbol, :list(parse_id(id)))
    ["FILL", symbol, id] => ask(symbol, :fill(parse_id(id)))
    ["TRADED", symbol] => ask(symbol, :traded)
    ["WATCH", symbol] => :watch(symbol)
    ["UNWATCH", symbol] => :unwatch(symbol)
    else => fail :bad_message
  }
}

fn ask(symbol: Str, take action: Action) -> Command { :ask(Request { symbol, action }) }

// Returns what the log may show of a line. Anything but an order message could hold a token, as a
// repeated LOGIN does, and so could an order message that has lost its line ending.
pub fn loggable(line: [u8]) -> Text {
  // A token comes after the word LOGIN, which is nowhere in what's shown.
  claim not result.contains("LOGIN")

  whole = line.utf8_lossy()
  (text, _) = whole.cut_text("LOGIN")
  match text.words().list() {
    ["NEW" | "AMEND" | "CANCEL" | "CANCELALL" | "ORDER" | "LIST" | "FILL" | "TRADED", ..] => text
    else => ""
  }
}

// Whether this can be a symbol or an order's id. Both are repeated in replies.
pub fn is_name(word: Str) -> Bool {
  1 <= word.size <= max_name_size and word.bytes.all(byte => name_characters.has(byte))
}

fn parse_id(word: Str) -> Text fails Refusal {
  if not is_name(word) { fail :bad_id }
  word
}

fn parse_order(side: Str, quantity: Str, limit: Str) -> Order fails Refusal {
  Order { side: parse_side(side), quantity: parse_quantity(quantity), limit: parse_price(limit) }
}

fn parse_side(word: Str) -> Side fails Refusal {
  match word {
    "BUY" => :buy
    "SELL" => :sell
    else => fail :bad_side
  }
}

fn parse_quantity(word: Str) -> Quantity fails Refusal {
  number = word.parse_digits(10) else fail :bad_quantity
  Quantity.of(number) else fail :bad_quantity
}

pub fn parse_price(word: Str) -> Price fails Refusal {
  // Money.read would also take a sign or an exponent, which here is more likely a slip.
  if not word.bytes.all(byte => byte.is_digit() or byte == '.') { fail :bad_price }
  amount = Money.read(word) else fail :bad_price
  Price.of(amount.units) else fail :bad_price
}

fn price_text(price: Price) -> Text { Money.units(price).text() }

pub fn welcome_line(broker: Str) -> Text { "OK LOGIN {broker}\n" }

pub fn watch_line(symbol: Str) -> Text { "OK WATCH {symbol}\n" }

pub fn unwatch_line(symbol: Str) -> Text { "OK UNWATCH {symbol}\n" }

// Returns the reply to a request that wasn't refused.
pub fn answer_lines(request: Request, answer: Answer) -> Text {
  symbol = request.symbol
  match (request.action, answer) {
    (:change(id, change), :changed(is_firm)) => acknowledgement(symbol, id, change, is_firm)
    (:cancel_all, :canceled(count)) => canceled_line(symbol, count)
    (:look_up(id), :found(order)) => order_line(symbol, id, order)
    (:list(_), :listed(page)) => page_lines(symbol, page)
    (:fill(id), :filled(fill)) => fill_line(symbol, id, fill)
    (:traded, :traded(traded)) => traded_line(symbol, traded)
    else => panic("owners.answer gives each action its own kind of answer")
  }
}

pub fn acknowledgement(symbol: Str, id: Str, change: Change, is_firm: Bool) -> Text {
  command = match change {
    :enter(_) => "NEW"
    :amend(_, _) => "AMEND"
    :cancel => "CANCEL"
  }

  "OK {command} {symbol} {id}{firm_mark(is_firm)}\n"
}

pub fn canceled_line(symbol: Str, count: Size) -> Text {
  "OK CANCELALL {symbol} canceled={count}\n"
}

fn order_line(symbol: Str, id: Str, order: Order) -> Text {
  "OK ORDER {symbol} {id} {terms(order)}{firm_mark(order.is_firm)}\n"
}

fn page_lines(symbol: Str, page: Page) -> Text {
  var lines = "OK LIST {symbol} count={page.items.size} more={page.more}\n"
  for Item { id, order, filled } in page.items {
    fill = if filled is some(shares) { " filled={shares}" } else { "" }
    lines.add("ITEM {symbol} {id} {terms(order)}{fill}{firm_mark(order.is_firm)}\n")
  }

  lines
}

fn fill_line(symbol: Str, id: Str, fill: Fill) -> Text {
  shares = "filled={fill.shares} left={fill.order.quantity - fill.shares}"
  "OK FILL {symbol} {id} {side_text(fill.order.side)} {shares} price={opening_text(fill.price)}\n"
}

fn traded_line(symbol: Str, traded: Traded) -> Text {
  Traded { bought, sold, price } = traded
  "OK TRADED {symbol} bought={bought} sold={sold} price={opening_text(price)}\n"
}

fn terms(order: Order) -> Text {
  "{side_text(order.side)} {order.quantity} {price_text(order.limit)}"
}

fn side_text(side: Side) -> Text { side.name.upper_ascii() }

fn opening_text(price: Price?) -> Text {
  if price is some(cents) { price_text(cents) } else { "none" }
}

fn firm_mark(is_firm: Bool) -> Text {
  if is_firm { " firm" } else { "" }
}

pub fn refusal_line(refusal: Refusal) -> Text {
  "REFUSED {refusal.code()} {refusal.explanation()}\n"
}

pub fn update_line(update: Update) -> Text {
  figures = match update.indicative {
    some(Indicative { price, matched, imbalance }) =>
      "price={price_text(price)} matched={matched} imbalance={imbalance}"
    none => "price=none matched=0 imbalance=0"
  }

  "INDICATIVE {update.symbol} phase={update.phase.name.replace("_", "-")} {figures}\n"
}
