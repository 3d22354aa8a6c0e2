# Reviews

## 2027-01-07: independent review
I ran the built server on real sockets. I tried the edges of prices, quantities and line lengths,
odd tokens and times, 40,000 symbols, 20,000 random changes in the window against a model of my own,
a shutdown during a burst, and a log that nobody reads. With memory limits from 16 to 256 MB, I
tried full books, 3,000 strangers, every connection slot in use, and hundreds of watchers. No figure
was wrong, and the window never took a cancel or an amendment that widened the imbalance.

### Bugs, worst first
All six have been fixed. The figures here and below are from the build that was reviewed.

1. **Watchers can hang the server as the window begins.** With `STET_MEMORY=64M` and 3,000 symbols,
   200 connections each watch every symbol, and are all acknowledged. Each should then be told of
   the window. Instead the server stopped answering logins and ignored SIGTERM, so it had to be
   killed, which loses every order. With 16 MB and 500 symbols, all 200 were disconnected. The 257th
   such connection was reset with no reply to its WATCH, though every line should get one.
2. **Bursts of messages use memory up for good.** With 16 MB, 500 symbols and one live order, 300
   connections all send `ORDER S0 x` six times, then `ORDER S1 x`, and so on. Look-ups should change
   nothing. From S317 new orders got `server-full`. At S372 the connections were reset, and so was
   another broker's as it sent a cancel. The server was still full after they had all gone.
3. **Canceled orders still fill the server.** With 16 MB, one broker enters 10,000 orders for a
   symbol, cancels them all, and goes on to the next symbol. The server has room for over 40,000, so
   all should be accepted. The seventh symbol took 4,097, and the ninth took none, with no order
   live.
4. **Strangers can cut brokers off from a full server.** With 16 MB and 500 symbols, fill the server
   and amend each order to a price of its own. Then open connections that never log in. Those that
   don't fit should be turned away, and every live order should still be cancelable. Instead a
   broker that was logged in was reset as it sent a cancel. 354 idle logins, of 409 allowed, ran
   memory out too.
5. **A long list of symbols runs the memory out.** With 16 MB and 8,000 symbols, the server said
   that it was listening, and then never answered a login. It should have refused to start. With
   3,000, it reset a broker that was entering orders, where it should have answered `server-full`.
6. **A refused login isn't logged.** `LOGIN bad` gets `REFUSED bad-token`, and README.md says that
   refusals are logged. The log had nothing, so an operator can't see that tokens are being guessed.

### For the owner to decide
1. **A new order gets around the window's rule.** With 100 shares bid and 100 offered, the seller's
   cancel is refused. But it can offer 1,000 more, cancel the 100 and cancel the 1,000, all in one
   write. Each step is allowed, and the buyer is left with no match. SPEC.md restricts only cancels
   and amendments. Refusing new orders that widen the imbalance would close this.
2. **Refusals show the totals at other prices** (NOTES.md). Two refused amendments told me that
   exactly 7,777 shares were offered at 12.00, which was one order. Leaving the second figure out of
   the refusal would make that slower, but not impossible.
3. **One broker can take every connection.** On a private network nothing limits a broker's
   connections, and quiet ones stay. With 64 MB, one took all 1,638, and another broker then got
   `BYE` and couldn't cancel. One with 5,000 busy connections delayed an order for another symbol by
   0.6 s. A limit for each broker would stop both, but SPEC.md gives no number. The fix for bug 4
   leaves a twentieth as many connections for the same memory, so this now matters more on a small
   server.
4. **A restart loses every order** (NOTES.md), and from the start of the window the server can't be
   restarted at all.
5. **A book with very many prices is slow** (README.md). Amending 83,000 orders to a price each took
   58 s, and all symbols share one core. That takes nine brokers at their limit.
6. **The log isn't a full record.** While standard error wasn't being read, the runtime dropped
   lines, among them the closing moment, and later said how many. A malformed order line is logged
   as it came, so a broker that runs a second LOGIN into one puts its own token in the log.

## 2027-01-07: second review, after fills and CANCELALL
I ran the built server on real sockets. 44,000 random changes, before the window and in it, agreed
with a model of my own, as did every LIST, FILL and TRADED afterward. I also tried odd and cut-off
lines, the 60-second limits, CANCELALL racing the close, a shutdown during a burst, and 20,000
connections reset in mid-burst. With 16 to 32 MB, I filled the server in one book and in 1,500, gave
each order its own price, and emptied it again. No figure or fill was wrong, and no order was lost.

### Bugs, worst first
All three have been fixed, and the owner has settled the questions below.

Each has a fresh server with `ACME=10.00`. In 1 and 2, every step keeps to the letter of NOTES.md,
but the outcome is the one that the owner's ticket in a413fef ruled out: "the buyer is left with no
match, at no risk to the seller. That's what the window is there to stop."

1. **One NEW and a CANCELALL let the only seller leave in the window.** Before the window, ann sends
   `NEW ACME b1 BUY 100 10.00`, and bob `NEW ACME s1 SELL 100 10.00`. In the window, bob sends these
   in one write:

       CANCELALL ACME             REFUSED widens-imbalance … from 0 to 100 shares
       NEW ACME x BUY 100 10.01   OK NEW ACME x
       CANCELALL ACME             OK CANCELALL ACME canceled=2

   The second CANCELALL leaves exactly the book that the first was refused for, so it should be
   refused too, or bob should be bound by a firm order. Instead he has no order at the close, and
   ann gets `filled=0 left=100 price=none`. It also works if he offered only 60 and bids for 60, and
   a buyer can do the same with `NEW ACME x SELL 100 9.99`.
2. **While some shares are left over, he can also leave without CANCELALL.** Before the window, ann
   sends `NEW ACME b1 BUY 100 10.00`, and bob `NEW ACME s1 SELL 60 10.00`. In the window, bob sends
   these in one write:

       CANCEL ACME s1             REFUSED widens-imbalance … from 40 to 100 shares
       NEW ACME x BUY 100 10.01   OK NEW ACME x
       AMEND ACME s1 60 10.01     OK AMEND ACME s1
       AMEND ACME x 20 10.01      OK AMEND ACME x
       CANCEL ACME s1             OK CANCEL ACME s1
       CANCEL ACME x              OK CANCEL ACME x

   One of the steps should be refused or make an order firm, since they end at the book that the
   first line was refused for. Instead he has no order at the close, and ann, who was due 60 shares,
   gets `filled=0 left=100 price=none`.
3. **A LOGIN that's too long is turned away without a trace.** `LOGIN` with a wrong token of 250
   bytes gets `REFUSED bad-token`, and is logged. With 251 bytes it should be refused and logged
   too, since NOTES.md says that a refused login is logged with its address. Instead the connection
   is closed with no reply, and the log has nothing. This one is minor.

### For the owner to decide
1. **A seller can take its shares back by buying them itself.** In bug 1, bob can stop after the
   NEW. The close then has `price=10.01 matched=100`, he has `bought=100 sold=100`, and ann gets
   nothing. One broker may be filled on both sides, so mending bugs 1 and 2 may leave this open.
2. **A broker can show a false price in the window, and take it back.** From the start of bug 1,
   bob's `NEW ACME s2 SELL 1000 20.00` and `NEW ACME b2 BUY 1100 20.00` publish
   `price=20.00 matched=1100 imbalance=0`. Neither is firm, and `CANCEL ACME b2` brings back 10.00.
3. **One firm share blocks a whole CANCELALL** (the open question in NOTES.md). It left in the book
   an offer at 11.00 that couldn't trade, and the refusal says "that order" without naming it. The
   ticket says that brokers can send CANCELALL until the close, as when their systems go wrong.
4. **A full server answers a NEW with `server-full` even after the close** (NOTES.md). A broker that
   retries until there's room is never told `closed`.

## 2027-01-07: third review, of connections and long runs
I ran the built server on real sockets, and looked where the other two hadn't. I tried odd `BROKERS`
settings, time zones, windows up to the year 9999, a second server on the same port, a restart, and
a server that's suspended across its close. I tried half-closed connections, a 50 MB line, a split
line ending, half a line while updates flow, and 1.8 million changes on one connection. On full
servers of 16 to 512 MB, I tried slow readers, paused senders, and rounds of filling and partly
canceling. No acknowledged order was lost, and no line that was cut short was carried out. I didn't
check the figures or fills again. The code hasn't changed, so the second review's bugs are open.

### Bugs, worst first
Both have been fixed, as have the second review's, and the owner has settled the questions below.

Both use `STET_MEMORY=16M`, `ACME=10.00` and twelve brokers, as in case 7 of the CANCELALL ticket,
unless they say otherwise.

1. **A full server cuts off a logged-in broker that pauses for a second partway through a line.**
   The brokers, one after another, enter up to 10,000 of `NEW ACME oN BUY 1 10.00`, until one gets
   `server-full`. Then all twelve send 3,000 lines of `ORDER ACME oN`, followed by just `CANCEL AC`,
   as a client that buffers its output might. They read their replies, and send `ME o1` and the
   line ending two seconds later.

   Each should get a reply to its CANCEL. NOTES.md allows 60 seconds partway through a line, and
   README.md says that a full server can serve every connection that it takes. Instead, in each of
   three runs, seven got `BYE the server has too many connections`, with 12 of the 21 in use. The
   log has `listener: memory is short, so sessions whose requests have stopped arriving are failing
   with :full`, and doesn't name the broker. A broker can log in again, but a cancel that's lost in
   this way may miss the close. With three brokers and 128 MB, 18 of 60 connections were cut off.

   **Strangers can cause it too, with no token.** With three brokers and 30 symbols, ann fills the
   server, and then sends only `CANCEL AC` on a new connection. Fifteen strangers connect, and each
   sends the one byte `L`. A second later she gets that `BYE`, and her order stays in the book. That
   happened three times in three, but not with 64 or 512 MB. At 64 MB, another broker's batches and
   pauses did it. It didn't happen with whole lines, or on a server with room to spare.
2. **On a busy server, a broker with no connection open can be told that it has too many.** Each
   broker's share is 1. Eleven enter 4,000 buys each, all at different prices, and then send
   `AMEND ACME o0 1 1.00` over and over. The twelfth sends `ORDER ACME o1`, closes its connection
   without waiting for the reply, and logs in again at once.

   It should get `OK LOGIN`. Rule 8 says that a broker with fewer than its share is never refused
   for having too many, and README.md says that a place is free in time for one that reconnects at
   once. Instead 14 of 800 tries got `REFUSED too-many-connections`. None did with no line waiting,
   after a pause of 20 ms, or in a book of eleven orders. This one is minor, since a retry works.

### For the owner to decide
1. **A broker with twice the other side's shares can leave in the window, by one CANCEL.** Before
   the window, ann bids 100 at 10.00, and bob offers 200. In the window his `CANCEL ACME s1` is
   accepted, and she has no match. With 199 it's refused. That's the settled rule for the last
   match, since 100 are left over either way. But it needs no trick, so mending the second review's
   bugs 1 and 2 may leave it open.
2. **One broker can use up everyone's room for orders.** With 64 MB and 30 symbols, ann's 205,983
   bids of one share at 0.01 filled the server. Bob's first order then got `server-full`.
   Connections are shared out among the brokers, but memory isn't.
3. **An order from a closed connection can arrive after a CANCELALL.** Ann sends 3,000 NEWs on one
   connection and closes it, and then sends `CANCELALL ACME` on another. In 42 of 300 tries she had
   a live order 20 ms after its `OK`. NOTES.md allows that, since a message is judged when its book
   takes it up. But a broker whose system has gone wrong will think that it's out, and README.md
   doesn't tell it to check.
4. **Cancels may give back only a third of their room.** On the full server of bug 1, five brokers
   each canceled 4,999 of their 10,000 orders. That made room for only 8,193 of the others' orders.
   With 5,000 each, it made room for 29,778. README.md says only that canceled orders give their
   memory back.
