# Notes

## Rules that must always hold
1. Another order never joins my trip if that would make mine late or thaw it, at normal riding speed
   and going by what's been reported. If mine is already late, one that's placed after it doesn't
   delay it at all.
2. If my order's trip would still bring it on time and frozen, no other order takes that away,
   whatever else is delayed.
3. A rider is never given more than their weight limit, or more than fits in their bag space.
4. Once a rider has left with my order, it's never given to anyone else, or sent again.
5. Nobody is told to leave unless they're at the depot and all their bags are packed. Once they've
   left, they aren't told to again until they're reported back after that time, or come on duty afresh.
6. My order is never forgotten: until it leaves or is canceled, it's on one trip or it's flagged.
7. If my order is going to be late, the dispatcher is told. While it waits, it isn't called lost if the
   first rider who can carry it, counted as back now if overdue, could ride it straight there on time.
8. If my order is late or will thaw, it still goes out. If it could go in its place, a newer trip that
   saves nothing isn't sent or planned ahead of it, unless that protects another order or the search
   reaches the limits that README.md gives.
9. If my bag is packed, its rider isn't kept at the depot past `MaxWait`, and no spare rider stays
   there who could save it from being late or thawing, unless sending it now would make some order
   late or thaw it.
10. Once I'm booked or given a new promise, a decision at that same time, with nothing else reported,
    has me on time, and frozen if I was told so. Nobody else is made late or thaws for it, going by the
    plan at the time, with turns kept.
11. Asking for a quote changes no later answer.
12. Once my address is corrected, no rider is sent to the old one with my order. The correction doesn't
    cost me my place in line, or change my promise or when my goods thaw.
13. Dropping a block that no waiting order is for changes nothing for my order.

## Other rules

### Orders and the line
- An order is one bag, which is never split. If it has more, the service reports their total when the
  last one is packed. Frozen goods start to thaw when the bag is first reported packed.
- A promise is met if the rider reaches the block at or before its time.
- A canceled order's id can be used again, and it's then a new order. A redelivery needs a new id.
- Orders are placed first come, first served, and a newer one goes ahead only if that makes nobody late.
  So in a long rush many orders are somewhat late, and none is given up to save the others.
- A bag that's packed or re-estimated later than expected goes to the back of the line. An unpacked
  bag that can't make its own promise is placed last, and then has its turn like any late order.
- A tie goes to a rider at the depot, then to the lower weight limit, then to the longest wait.
- `MaxDetour` is only checked as an order joins a trip, and when its address is corrected.
- If no rider can carry an order, its promise is judged as though one were found at once. An order
  that's on no trip may be called lost, but never at risk.

### From one plan to the next
- Each decision plans afresh, but keeps the retimed last plan if the fresh one would break a promise or
  thaw something. That outranks the line. When the retimed plan is kept, a late order that the fresh one
  would bring sooner may move up, and picks before new orders do.
- A late order may get later when a fresh plan is taken, when an older late one goes first, or when a
  wait is ended. A fresh plan may put a newer order or a booking ahead of it, even on the same trip,
  within the rule on turns.
- A bag loses its place in the retimed plan if it's slow, if its new load overloads the rider, if its
  rider is removed, if its correction is to blame, or if its delay would pass the longest wait or make
  another order late or thaw. Bags come off one at a time, and the rest stay if they then can. The
  first to go is the one whose load grew most, the newest corrected one, or the one that's ready last.
- Neither a delay nor a correction is blamed for an order that was late or thawing in the last plan, or
  would be from its rider's delay or its own. A correction isn't blamed for what an order's own
  correction does either, nor a delay for a wait that would be too long without it.
- A correction is judged against the block that the order had in the last plan, so one that's undone
  before the next plan costs nothing. A corrected order that's to blame takes the best place that harms
  nobody. One that isn't keeps its stop, at the new block, unless it's no longer nearby and would be on
  time and frozen either way.

### Turns
- A trip doesn't pass an older order that leaves no later, even if that one arrives later.
- "Older" means ahead of all of the trip's orders in the line. The oldest order that can take the trip's
  place does, and the trip goes if there's none.
- The later trips that save nothing are then planned again in turn: for the riders concerned if the
  older order leaves now, and otherwise for all. Nearby orders may join it or an earlier trip, but none
  of those is held for them.
- If a rider's return keeps being put off, late orders choose a rider as though the first estimate stood
  and they were overdue. An older late order only takes a place with that rider if it's saved, or is
  sooner even so. So `Planned` may show them with a newer lost order, ahead of an older one that has a
  surer rider.

### Waits
- `MaxWait` counts from when the rider could first have left with any bag that's planned for them. A
  wait that would pass it ends at once: the first packed bag in the rider's plan that can go leaves, with
  the others of its trip if they can. Its own rider takes it ahead of their other trips, or else a spare
  one does.
- A rider may be kept past `MaxWait` for any order, older or newer, that would otherwise be late or
  thaw. They aren't for an unpacked one that's late anyway, or a quote that can't make its wanted time.
- A spare rider takes the oldest packed order that they'd save from being late or thawing, or that's
  late anyway and waits for a trip of its own. Any other bag may wait past `MaxWait` for a rider who's
  away while another is idle: a late one if sharing that trip costs less time in all, and one that's on
  time while the retimed plan is kept.
- Quotes and warnings of thawing, even a slow bag's, assume that an overdue rider needs as long again.

### Quotes and promises
- A quoted order is placed after every other, even an unpacked bag that can't make its own promise.
  It may join or hold a trip that a decision now would send off. If that starts a wait that a decision
  would end, or passes an order out of turn, the quote is for after that's put right. But it stays as
  placed, even out of turn, if putting it right would delay a late order (rule 1).
- A booking, or a promise that changes, keeps the plan that it was made in, as a decision does. So
  every order that's on time there is protected, and a bag that's slow just then loses its place.
- Asking for a new promise for an order that isn't late changes nothing, even if its goods will thaw.
