# Notes

## Open questions
- **May an order that's already late be delayed further by one that joins its trip?** The spec only
  forbids making an order late. We say no: it's not delayed at all.
- **When does a rider count as having left?** The spec doesn't have the service report departures,
  so a rider has left as soon as the library says "leave now".
- **Can an order have several bags?** We treat an order as one bag, which is never split. If it has
  more, the service reports their total when the last one is packed.
- **When do frozen goods start to thaw?** We assume when they're packed, and not when they leave.

## Rules that must always hold
1. My order is never made late, at normal riding speed, by another that joins its trip.
2. My frozen goods never thaw because another order joined their trip.
3. A rider is never given more than their weight limit, or more than fits in their bag space.
4. Once a rider has left with my order, it's never given to anyone else, or sent again.
5. Nobody is told to leave unless they're at the depot and all their bags are packed.
6. My order is never forgotten: until it leaves or is canceled, it's on one trip or it's flagged.
7. If my order is going to be late, the dispatcher is told.
