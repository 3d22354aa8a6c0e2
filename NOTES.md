# Notes

## Rules that must always hold
1. The indicative price matches the most shares. Ties go to the smaller imbalance, and then to the
   price nearest the reference.
2. During the random window, an accepted cancel or amendment never increases the absolute imbalance.
   A CANCELALL counts as one cancel, here and below.
3. The auction closes inside the configured window, nobody learns the moment beforehand, and no book
   changes after it.
4. Each order message gets exactly one acknowledgement or one refusal, in the order that its
   connection sent them.
5. An acknowledged message does just what it asked, and a refused one changes nothing.
6. Nobody can see, amend or cancel another broker's order.
7. From the start of the window, the absolute imbalance grows only by a firm order, and a firm order
   is in the book, unchanged, at the close.
8. No broker ever has more than its share of connections logged in, and one with fewer is never
   refused for having too many. A closed connection counts until the lines that it left have been
   dealt with, and a LOGIN waits up to three quarters of a second for that.
9. The fills on each side add up to exactly the matched shares, and no order trades beyond its
   quantity or its limit.
10. No order gets a share while one ahead of it on its side is left short.
11. Nobody is told a fill before the close, or another broker's fill, and a fill never changes.
12. An acknowledged CANCELALL leaves its broker with no order for that symbol. It's one change,
    which nobody sees half done and the close can't fall inside.
13. A CANCELALL never touches another broker's orders or their places, or another symbol.
14. From the start of the window, a symbol that has shares matched still has some at the close.
15. A server that's full of orders answers every line from a logged-in broker that keeps to the time
    limits.
16. No first line is refused without a reply and a line in the log.

## Other rules
- Every whole cent can be the indicative price, even if no order names it. So a bid at 10.10 and an
  equal offer at 9.90 meet at a reference of 10.00, and the three tests never leave a tie.
- While nothing matches, the imbalance is 0. So during the window, an amendment that creates the
  first match is refused unless it leaves nothing over.
- During the window, a cancel or an amendment that would take a book from some shares matched to
  none gets `last-match`, whatever it would leave over. That comes after `closed`, `unknown-order`
  and `firm-order`, and before `widens-imbalance`.
- The total shares at each price aren't secret. A refusal gives the imbalance that a change would
  have left, so refused amendments can show the totals at other prices. In a thin book a total may
  be a single order, though its owner and id stay hidden.
- At the close the books freeze, and their last figures stand as the opening figures.
- A fill can show how many shares stood ahead of an order, but never whose they were, their ids or
  how they were split. Before the close, no reply shows an order's place.
- Once anyone has been sent `phase=closed` or refused with `closed`, a line that's sent later never
  gets `not-closed`. Faults in the line and `unknown-symbol` come before that refusal, and
  `unknown-order` after it.
- A restart loses the books. The server won't start once the window has begun, so a restart can't
  reopen an auction or draw its closing moment again.
- A firm order's AMEND or CANCEL gets `firm-order` even if it would narrow the imbalance or change
  nothing. `closed` and `unknown-order` come before that, as does any fault in the line itself.
- A CANCELALL keeps to the window's rules, and is refused whole if it would break one. It gets
  `firm-order` if any of its orders is firm, which comes after `closed` and before `last-match`.
- When memory runs low, a new order is refused with `server-full`. That comes after `closed`, and
  before any other check of its book. Room is kept for the live orders, so they can all still be
  amended, looked up and canceled.
- A watcher that's behind on several symbols gets their updates in the order that they're listed.
- A connection is closed if it stops partway through a line for 60 seconds, or leaves the server
  unable to send for that long.
- A broker with several tokens counts once, and has one share of the connections. One that has its
  share open is refused within a second.
- A refused login is logged with the address that it came from, and without the line. One that's
  over its broker's share is also logged with the broker's name, and doesn't count as a bad token.
- A first line that's too long gets `line-too-long` at once, even before its ending, and is logged
  as a refused login. A browser's request is refused and logged like any other first line.
- A connection that the server has no room for is sent `BYE`, and is logged as `turned away`, with
  its address.
- Any other refusal is logged with its line only if that's a NEW, AMEND, CANCEL, CANCELALL, ORDER,
  FILL, TRADED or LIST within the length limit, and then only up to the first `LOGIN` in it, even
  one that's part of an id.
- One closing moment is drawn for all symbols. It's logged only once it has passed.
- A message is judged at the moment that its book takes it up, and not when it was sent.
- If the machine's clock is set back, the auction doesn't return to an earlier phase.
