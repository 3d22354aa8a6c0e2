# Notes

## Rules that must always hold
A *change* is a NEW, an AMEND, a CANCEL or a CANCELALL, and a CANCELALL counts as one cancel.

1. The indicative price matches the most shares. Ties go to the smaller imbalance, and then to the
   price nearest the reference.
2. From the start of the window, an accepted cancel or amendment never increases the absolute
   imbalance. Only a firm order does, and that's in the book, unchanged, at the close.
3. From the start of the window, a symbol that has shares matched still has some at the close.
4. The auction closes inside the configured window, nobody learns the moment beforehand, and no book
   changes after it.
5. Each line gets exactly one acknowledgement or one refusal, in the order that its connection sent
   them. A server that's full of orders still answers every logged-in broker that keeps to the time
   limits, and no first line is refused without a reply and a line in the log.
6. An acknowledged change does just what it asked, and a refused one does nothing. No line shows or
   touches another broker's orders, their times or their fills, or a symbol that it doesn't name.
7. An acknowledged CANCELALL leaves its broker with no order for that symbol. Nobody sees it half
   done, and the close can't fall inside it.
8. No broker ever has more than its share of connections logged in, and one with fewer is never
   refused for having too many. README.md's limits say how long a closed connection counts.
9. The fills on each side add up to exactly the matched shares, and no order trades beyond its
   quantity or its limit.
10. No order gets a share while one ahead of it on its side is left short.
11. Nobody is told a fill before the close, and a fill never changes.

## Other rules
**Prices and the window**
- Every whole cent can be the indicative price, even if no order names it. So the three tests never
  leave a tie.
- In the window, an amendment that makes a book's first match is refused unless it leaves nothing
  over.

**The close**
- One closing moment is drawn for all symbols.
- A line is judged at the moment that its book takes it up, and not when it was sent.
- If the machine's clock is set back, the auction doesn't return to an earlier phase.
- Once anyone has been sent `phase=closed` or refused with `closed`, a line that's sent later never
  gets `not-closed`.

**What a broker can learn**
- A refusal gives the imbalance that a change would have left, so refused amendments can show the
  total shares at other prices. In a thin book a total may be a single order, though its owner and
  id stay hidden.
- Before the close, no reply shows where an order stands in the queue.

**Lines and connections**
- Any run of spaces or tabs parts a line's words, and a line may end with CR LF.
- A number may have leading zeros, and a price may have zeros after its cents, or begin or end with
  its point. Neither may have a sign.
- A second WATCH of a symbol sends its figures again, and one UNWATCH still ends it.
- A watcher that's behind on several symbols gets their updates in the order of the `--symbol`
  flags.
- A broker with several tokens counts once, and has one share of the connections.
- A first line that's too long is refused at once, even before its ending. A browser's request is
  refused like any other first line.

**The log**
- A refused first line is logged with the address that it came from, and without the line. A LOGIN
  beyond its broker's share is also logged with the broker's name, and doesn't count as a bad token.
- Any other refusal is logged with its line only if that's a change, an ORDER, a FILL, a TRADED or a
  LIST within the length limit. It's then cut at the first `LOGIN` in it, even one inside an id.
- A connection that the server has no room for is logged as `turned away`, with its address.
