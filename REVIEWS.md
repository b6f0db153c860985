# Reviews

## 2027-01-08, at e837775
One bug was found. Everything was tried from Go, against a release build.

- About 88,000 random days of mixed calls, with corrections, new travel times, cancellations, replaced
  riders and clocks that run backward: no fault or hang, and every booking gave its quote's answer.
- About 22,000 days on which no rider or bag was late: no order that was planned on time became late.
- About 110,000 days that compared a plan with and without one or two corrections. With no shortcuts
  in the roads, a single correction never made another order late.
- Roads that take 292 years, zero times and empty loads were all handled. With 1,000 orders and 1, 5
  or 50 riders, no decision took over 0.7 s on a busy machine, even with every address corrected.

The cases below use the depot of TICKET.md. Rider 1 left at 18:00 and is due back at 18:09. Each other
order is 10 kg, is for block 1, and was added and packed at 18:01, unless the case says otherwise. A
decision followed at 18:01, and the later calls are at 18:02.

### Bug: a corrected order goes to the back of the line, behind newer orders that are lost anyway
**Input.** Order 2 is promised by 18:20, order 3 by 18:12 (so it's lost), and order 4 by 18:35. They're
planned for 18:13, 18:22 and 18:31. Order 2 is corrected to block 3.

**Right answer.** Order 2 arrives at 18:17 and order 4 at 18:30, both on time, and order 3 at 18:39.
Order 2 is first in line, and the ticket's second rule (18 in NOTES.md) says that a correction doesn't
cost it that. The first open question only has it give way to an order that's on time, and here none
has to suffer. The library itself rides these very trips, if nothing more is asked of it.

**What it did.** `Decide` plans order 3 for 18:13, order 4 for 18:22 and order 2 last, for 18:35, and
flags order 2 as at risk. That's put right as the rider leaves, except in these cases:
- **The dispatcher asks for a new promise,** as the ticket tells them to. `Repromise` with a margin of
  2 minutes gives 18:37, and order 2 really goes last and arrives at 18:35. It should have kept 18:20.
- **Its goods are frozen.** Let order 2 be promised by 19:00 and stay frozen for 18 minutes. The rider
  leaves at 18:09 with the lost order 3, and order 2 arrives thawed at 18:35. At 18:17 it was frozen.

It grows with the backlog. Let order 2 be promised by 18:20, order 3 by 18:29, and orders 4 to 8 by
18:10. After the same correction, order 2 would arrive at 18:26, just after order 3. But `Repromise`
gives 19:13, and it then arrives at 19:11, after all five newer lost orders. Canceling it and adding it
again gives the same times, which is what the ticket set out to end.

### For the owner to decide
README.md or NOTES.md names each of these gaps. Each was seen, and could hurt a customer.
1. **Dropping the old block from the travel times can cost a corrected order its promise.** Order 2 is
   for block 3 by 18:24, and order 3 is promised by 18:30. Order 2 is corrected to block 2, which is
   nearer, and the rider is put off until 18:19. Order 2 then arrives at 18:23. If new travel times also
   leave out block 3, it goes second and arrives late at 18:32, so that the newer order is on time.
2. **Of two corrections, the newer order can pay for the older one's.** Orders 2 to 5 are promised by
   18:12, 18:54, 18:48 and 18:44. Order 2 is corrected to block 3, and order 4 to a new block that's 5
   minutes from the depot. Order 4 is then late, at 18:49. With a decision between the two reports, in
   either order, it's on time and so are orders 3 and 5.
3. **A correction can take away another order's shortcut.** Let block 3 be 1 minute from block 1, and
   4 minutes back to the depot. Orders 2 and 3 are 2 kg each, and order 3 is for block 3 by 18:15, which
   it makes by way of order 2. Once order 2 is corrected to block 2, order 3 is lost, at 18:17.
4. **A late bag can wait for a shared trip while a rider is idle.** On a random day, a packed 2 kg order
   that was already lost was planned to wait 14 minutes, with a rider at the depot who had no trips.
5. **A resent return with a later time sends off a rider who's on the road.** `RiderReturned` for
   18:00:01, a second after the rider left, is accepted, and they're told to leave again at 18:01.

## 2027-01-08, at 1cac589
Two bugs were found, and neither needs a corrected address. The bug above is still there, as no code has
changed. Everything was tried from Go, against a release build. This review mostly played each day to
its end, and compared when orders really arrived with and without one call.

- About 180,000 random days with late bags, new weights, cancellations, and delayed or replaced riders.
  No late order was passed out of turn when nothing on time or frozen was waiting. No rider stood idle
  who could have saved a promise, or brought a late order sooner by more than its round trip.
- Over 100,000 days with and without one last booking or new promise, and 40,000 with and without a
  restart. These led to the cases below.
- 3 million decisions on one depot grew the process by 4 MB. 5,000 depots at once, closing one during
  other calls, 3,000 blocks, and changing the caller's travel times after passing them were all fine.
- With 1,000 orders and 3, 8 or 50 riders, no decision took over a second on a quiet machine, even with
  very light bags, every bag put off or weighed again, or all the roads slowed.

The cases use the depot of TICKET.md. Unless a case says otherwise, rider 1 left at 18:00 with order 1
and is due back at 18:09. Each other order is 10 kg, is for block 1, and was added and packed at 18:01.
A decision followed at 18:01, the later calls are at 18:02, and the margin is 2 minutes. From then on,
every rider and bag is on time, and there's a decision each minute.

### Bug 1: a new promise or a booking makes somebody else's order late, or thaws it
**Input.** Riders 1 and 2 left at 18:00 with orders 1 and 2, and are due back at 18:09. Order 3 is for
block 3 by 18:31, order 4 for block 3 by 18:22, and order 5 is promised by 18:10, so it's lost. Rider 1
is put off until 18:18, and a decision follows. The dispatcher then asks for order 5's new promise.

**Right answer.** Order 3 arrives on time at 18:26, order 4 at 18:17, and order 5 at 18:30. The library
rides these very trips if the new promise isn't asked for. Order 3 is the oldest, and rule 15 in NOTES.md
says that it isn't made late, and doesn't thaw, so that somebody else can be booked or given a new promise.

**What it did.** After the delay, `Decide` plans order 5 for 18:22 and order 3 for 18:34, at risk.
`Repromise` gives order 5 a promise of 18:24. It then goes first, and order 3 arrives late at 18:34.
- **A booking does the same.** Instead of the new promise, book 2 kg for block 1, ready at 18:04 and
  wanted by 18:17. It's promised 18:25 and shares order 5's trip, and order 3 is again late, at 18:34.
- **Goods thaw.** Let order 3 be promised by 19:00 and stay frozen for 30 minutes. With neither call, it
  arrives frozen at 18:26. After either, it arrives thawed at 18:34.
- **So does asking for order 3's own new promise.** That gives 18:36, and it arrives at 18:34, behind the
  lost order 5, where it would have kept 18:31. Removing a rider can set up the same cases as a delay.

README.md's proved rule on this still holds, since it only covers orders that the decision at that time
shows on time or frozen. A reader would take it, and "never makes one late", to rule these cases out.

### Bug 2: a new promise sends an unpacked late order to the back of the line
**Input.** Order 2 is promised by 18:08, and is unpacked and expected at 18:05, well before the rider is
back. Orders 3 to 7 are newer, and are promised by 18:12. All six are flagged as lost. The dispatcher
asks for order 2's new promise, and its bag is packed at 18:05.

**Right answer.** Order 2 arrives at 18:13, so its new promise is 18:15. It's first in line, the others
are lost anyway, and README.md says that an order with a new promise "keeps its place in line". It does
arrive at 18:13 if nobody asks, and asking just after it's packed does give 18:15.

**What it did.** `Repromise` gives 19:00. All five newer lost orders then go first, and order 2 arrives
at 18:58. So phoning the customer costs them 45 minutes, and more in a longer backlog. Canceling the order
and booking it again gives the same times. NOTES.md does say that such a bag is planned last, but without
the call that only lasts until it's packed.

### For the owner to decide
Each was seen, and could hurt a customer.
1. **A restart can break a booking that was on time,** and README.md doesn't warn of it. Two riders are
   at the depot, and order 1 hasn't left. Orders 1 and 2 are booked for 18:24, and order 3 for block 3 by
   18:15, all ready at 18:02. Rider 2 leaves at 18:01 with order 4, which is due at 18:06. All arrive on
   time. After a restart at 18:01, done as README.md says, order 3 arrives late at 18:19, and not at 18:10.
2. **A bag that's packed early can thaw behind a newer order.** Order 2 is booked for 18:20, is 2 kg,
   stays frozen for 10 minutes, and is expected at 18:05. Order 3 is 2 kg, for block 2 by 18:13, and joins
   in front of it. Order 2 is packed at 18:04, and arrives thawed at 18:15. Alone, it's frozen at 18:13.
   Rules 2 and 8 conflict here, and README.md only warns of riders and bags that are late.
3. **While a rider is overdue, README.md's checkout can be refused again and again.** At 18:13, with rider 1
   not back, a quote for a bag that's ready at 18:14 and wanted by 18:20 promises 18:23. Booking with that
   promise 5 seconds later gets `ErrPromiseTooLate`, and so does each new try, though no place was sold.
   The quote slips 2 seconds for each that passes, so the caller has to accept more than it was quoted.
