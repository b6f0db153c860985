# Reviews

## 2027-01-08, at e837775
One bug was found. Everything was tried from Go, against a release build.

- About 88,000 random days of mixed calls, with corrections, new travel times, cancellations, replaced
  riders and clocks that run backward: no fault or hang, and every booking gave its quote's answer.
- About 22,000 days on which no rider or bag was late: no order that was planned on time became late.
- About 110,000 days that compared a plan with and without one or two corrections. With no shortcuts
  in the roads, a single correction never made another order late.
- Roads that take 292 years, zero times and empty loads were all handled. With 1,000 orders and 1, 5
  or 50 riders, no decision took over 0.7 s on a busy machine, even with every address corrected.

The cases below use the depot of TICKET.md. Rider 1 left at 18:00 and is due back at 18:09. Each other
order is 10 kg, is for block 1, and was added and packed at 18:01, unless the case says otherwise. A
decision followed at 18:01, and the later calls are at 18:02.

### Bug: a corrected order goes to the back of the line, behind newer orders that are lost anyway
**Input.** Order 2 is promised by 18:20, order 3 by 18:12 (so it's lost), and order 4 by 18:35. They're
planned for 18:13, 18:22 and 18:31. Order 2 is corrected to block 3.

**Right answer.** Order 2 arrives at 18:17 and order 4 at 18:30, both on time, and order 3 at 18:39.
Order 2 is first in line, and the ticket's second rule (18 in NOTES.md) says that a correction doesn't
cost it that. The first open question only has it give way to an order that's on time, and here none
has to suffer. The library itself rides these very trips, if nothing more is asked of it.

**What it did.** `Decide` plans order 3 for 18:13, order 4 for 18:22 and order 2 last, for 18:35, and
flags order 2 as at risk. That's put right as the rider leaves, except in these cases:
- **The dispatcher asks for a new promise,** as the ticket tells them to. `Repromise` with a margin of
  2 minutes gives 18:37, and order 2 really goes last and arrives at 18:35. It should have kept 18:20.
- **Its goods are frozen.** Let order 2 be promised by 19:00 and stay frozen for 18 minutes. The rider
  leaves at 18:09 with the lost order 3, and order 2 arrives thawed at 18:35. At 18:17 it was frozen.

It grows with the backlog. Let order 2 be promised by 18:20, order 3 by 18:29, and orders 4 to 8 by
18:10. After the same correction, order 2 would arrive at 18:26, just after order 3. But `Repromise`
gives 19:13, and it then arrives at 19:11, after all five newer lost orders. Canceling it and adding it
again gives the same times, which is what the ticket set out to end.

### For the owner to decide
README.md or NOTES.md names each of these gaps. Each was seen, and could hurt a customer.
1. **Dropping the old block from the travel times can cost a corrected order its promise.** Order 2 is
   for block 3 by 18:24, and order 3 is promised by 18:30. Order 2 is corrected to block 2, which is
   nearer, and the rider is put off until 18:19. Order 2 then arrives at 18:23. If new travel times also
   leave out block 3, it goes second and arrives late at 18:32, so that the newer order is on time.
2. **Of two corrections, the newer order can pay for the older one's.** Orders 2 to 5 are promised by
   18:12, 18:54, 18:48 and 18:44. Order 2 is corrected to block 3, and order 4 to a new block that's 5
   minutes from the depot. Order 4 is then late, at 18:49. With a decision between the two reports, in
   either order, it's on time and so are orders 3 and 5.
3. **A correction can take away another order's shortcut.** Let block 3 be 1 minute from block 1, and
   4 minutes back to the depot. Orders 2 and 3 are 2 kg each, and order 3 is for block 3 by 18:15, which
   it makes by way of order 2. Once order 2 is corrected to block 2, order 3 is lost, at 18:17.
4. **A late bag can wait for a shared trip while a rider is idle.** On a random day, a packed 2 kg order
   that was already lost was planned to wait 14 minutes, with a rider at the depot who had no trips.
5. **A resent return with a later time sends off a rider who's on the road.** `RiderReturned` for
   18:00:01, a second after the rider left, is accepted, and they're told to leave again at 18:01.
