# Reviews

## 2027-01-07: independent review
I ran the built server on real sockets. I tried the edges of prices, quantities and line lengths,
odd tokens and times, 40,000 symbols, 20,000 random changes in the window against a model of my own,
a shutdown during a burst, and a log that nobody reads. With memory limits from 16 to 256 MB, I
tried full books, 3,000 strangers, every connection slot in use, and hundreds of watchers. No figure
was wrong, and the window never took a cancel or an amendment that widened the imbalance.

### Bugs, worst first
All six have been fixed. The figures here and below are from the build that was reviewed.

1. **Watchers can hang the server as the window begins.** With `STET_MEMORY=64M` and 3,000 symbols,
   200 connections each watch every symbol, and are all acknowledged. Each should then be told of
   the window. Instead the server stopped answering logins and ignored SIGTERM, so it had to be
   killed, which loses every order. With 16 MB and 500 symbols, all 200 were disconnected. The 257th
   such connection was reset with no reply to its WATCH, though every line should get one.
2. **Bursts of messages use memory up for good.** With 16 MB, 500 symbols and one live order, 300
   connections all send `ORDER S0 x` six times, then `ORDER S1 x`, and so on. Look-ups should change
   nothing. From S317 new orders got `server-full`. At S372 the connections were reset, and so was
   another broker's as it sent a cancel. The server was still full after they had all gone.
3. **Canceled orders still fill the server.** With 16 MB, one broker enters 10,000 orders for a
   symbol, cancels them all, and goes on to the next symbol. The server has room for over 40,000, so
   all should be accepted. The seventh symbol took 4,097, and the ninth took none, with no order
   live.
4. **Strangers can cut brokers off from a full server.** With 16 MB and 500 symbols, fill the server
   and amend each order to a price of its own. Then open connections that never log in. Those that
   don't fit should be turned away, and every live order should still be cancelable. Instead a
   broker that was logged in was reset as it sent a cancel. 354 idle logins, of 409 allowed, ran
   memory out too.
5. **A long list of symbols runs the memory out.** With 16 MB and 8,000 symbols, the server said
   that it was listening, and then never answered a login. It should have refused to start. With
   3,000, it reset a broker that was entering orders, where it should have answered `server-full`.
6. **A refused login isn't logged.** `LOGIN bad` gets `REFUSED bad-token`, and README.md says that
   refusals are logged. The log had nothing, so an operator can't see that tokens are being guessed.

### For the owner to decide
1. **A new order gets around the window's rule.** With 100 shares bid and 100 offered, the seller's
   cancel is refused. But it can offer 1,000 more, cancel the 100 and cancel the 1,000, all in one
   write. Each step is allowed, and the buyer is left with no match. SPEC.md restricts only cancels
   and amendments. Refusing new orders that widen the imbalance would close this.
2. **Refusals show the totals at other prices** (NOTES.md). Two refused amendments told me that
   exactly 7,777 shares were offered at 12.00, which was one order. Leaving the second figure out of
   the refusal would make that slower, but not impossible.
3. **One broker can take every connection.** On a private network nothing limits a broker's
   connections, and quiet ones stay. With 64 MB, one took all 1,638, and another broker then got
   `BYE` and couldn't cancel. One with 5,000 busy connections delayed an order for another symbol by
   0.6 s. A limit for each broker would stop both, but SPEC.md gives no number. The fix for bug 4
   leaves a twentieth as many connections for the same memory, so this now matters more on a small
   server.
4. **A restart loses every order** (NOTES.md), and from the start of the window the server can't be
   restarted at all.
5. **A book with very many prices is slow** (README.md). Amending 83,000 orders to a price each took
   58 s, and all symbols share one core. That takes nine brokers at their limit.
6. **The log isn't a full record.** While standard error wasn't being read, the runtime dropped
   lines, among them the closing moment, and later said how many. A malformed order line is logged
   as it came, so a broker that runs a second LOGIN into one puts its own token in the log.
