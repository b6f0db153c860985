# Notes

## Open questions
- **May an order that's already late be delayed further by one that joins its trip?** The spec only
  forbids making an order late. We say no: it's not delayed at all.
- **When does a rider count as having left?** The spec doesn't have the service report departures,
  so a rider has left as soon as the library says "leave now".
- **Can an order have several bags?** We treat an order as one bag, which is never split. If it has
  more, the service reports their total when the last one is packed.
- **When do frozen goods start to thaw?** We assume when they're packed, and not when they leave.

## Rules that must always hold
1. My order is never made late, at normal riding speed, by another that joins its trip.
2. My frozen goods never thaw because another order joined their trip.
3. A rider is never given more than their weight limit, or more than fits in their bag space.
4. Once a rider has left with my order, it's never given to anyone else, or sent again.
5. Nobody is told to leave unless they're at the depot and all their bags are packed.
6. My order is never forgotten: until it leaves or is canceled, it's on one trip or it's flagged.
7. If my order is going to be late, the dispatcher is told.

## Other rules
- Orders are served first come, first served. A newer one goes ahead only if that makes nobody late.
  So in a long rush many orders are somewhat late, and none is given up to save the others.
- A bag that's packed or re-estimated later than expected goes to the back of the line. An unpacked
  bag that can't make its own promise is planned last.
- An order that can't be on time is still sent, and so are goods that will thaw. They're flagged.
- Each decision plans afresh, but keeps the last plan if that still holds and the fresh one would
  break a promise or thaw something. An order that's late in both may move either way.
- `MaxWait` counts from when the rider could first have left with a bag of that trip. A rider may
  also be kept for an earlier order that's being packed, if another trip first would make it late.
- A rider who's overdue is assumed to need as long again, until the service reports otherwise.
- A tie goes to a rider at the depot, then to the lower weight limit, then to the longest wait.
- A promise is met if the rider reaches the block at or before its time. It's lost if the order leaves
  too late, or if even the first rider who can carry it couldn't get it there by riding straight.
- The id of an order that has left can never be used again, so a redelivery needs a new one. A
  canceled order's id can.
