# Notes

## Open questions
- **Does a trip go ahead of an older order that leaves no later, but arrives later?** We say no, as for
  riders who leave now. Otherwise most shared trips in a backlog would be broken up.
- **Does an older late order take a place with a rider whose return keeps being put off?** We say only
  if that saves it, or is sooner even though their first estimate stood and they were overdue. So
  `Planned` may show that rider with a newer lost order, ahead of an older one that has a surer rider.
- **May a quote go out of turn, if planning again would delay another late order?** We say yes, because
  of rule 1. It takes a quote that can't make its wanted time, and an older late order that could
  have had its place. Once it's booked it's on time, so its trip saves something.

## Rules that must always hold
1. My order is never made late, at normal riding speed, by another that joins its trip. If it's
   already late, one that's placed after it doesn't delay it at all.
2. My frozen goods never thaw because another order joined their trip.
3. A rider is never given more than their weight limit, or more than fits in their bag space.
4. Once a rider has left with my order, it's never given to anyone else, or sent again.
5. Nobody is told to leave unless they're at the depot and all their bags are packed.
6. My order is never forgotten: until it leaves or is canceled, it's on one trip or it's flagged.
7. If my order is going to be late, the dispatcher is told.
8. If my order's trip would still bring it on time and frozen, no other order takes that away,
   whatever else is delayed.
9. If my order is late or will thaw, it still goes out. If it could go in its place, a newer trip that
   saves nothing isn't sent or planned ahead of it, unless that protects another order or the search
   reaches the limits that README.md gives.
10. If my bag is packed and its rider is at the depot, they aren't kept there past `MaxWait`, unless
    sending it now would make some order late or thaw it.
11. If my bag is packed and is planned to be late or thaw, no spare rider who could save it stays at
    the depot, unless sending it would make another order late or thaw.
12. Once I've left with a trip, I'm not told to leave again until I'm reported back after that time,
    or come on duty afresh.
13. My waiting order isn't called lost if the first rider who can carry it, counted as back now if
    overdue, could ride it straight there on time.
14. Once I'm booked or given a new promise, a decision at that same time, with nothing else reported,
    has me on time, and frozen if I was told so.
15. My order isn't made late, and doesn't thaw, so that somebody else can be booked or given a new
    promise. That goes by the plan at the time, with turns kept.
16. Asking for a quote changes no later answer.
17. Once my address is corrected, no rider is sent to the old one with my order.
18. Correcting it doesn't cost me my place in line, or change my promise or when my goods thaw.
19. Dropping a block that no waiting order is for changes nothing for my order.

## Other rules
- An order is one bag, which is never split. If it has more, the service reports their total when the
  last one is packed. Frozen goods start to thaw when they're packed.
- A rider has left as soon as the library says "leave now". Their departure is that decision's time.
- A report on a rider who's unknown or at the depot is refused for that reason, however old it is.
- Each decision retimes the last one's trips, with the same riders and stops. An order that was on
  time and still would be stays on time, on that trip or another, and likewise for staying frozen.
  This outranks first come, first served, and a delayed bag's going to the back of the line.
- A bag loses its place, and that protection, if it's slow, if its new load overloads the rider, if
  its rider is removed, or if its delay would pass the longest wait or make another order late or
  thaw. A delay isn't blamed for a wait that would be too long without it. An order that's canceled
  and added again is a new one.
- A corrected order keeps its stop, at the new block. It loses it, but not its place in line, if the
  longer ride would make another order late or thaw, or delay an older one that's late or thawing.
  If several corrected orders could be blamed, the newest comes off first. It may not make a newer
  order late that was planned on time, and then takes the best place that harms nobody.
- A correction is judged against the block that the order had in the last plan, so one that's undone
  before the next plan costs nothing. If the travel times now leave that block out, its last known
  times count. It isn't blamed for making an order late or thaw if that was so in the last
  plan, or would be from its rider's delay, or its own delay or correction.
- If several bags could be blamed for breaking up a trip, the one whose load grew most comes off, or
  else the one that's ready last. The rest stay if they then can.
- A delay doesn't "make another order late" if that was late in the last plan, or would be from its
  rider's delay or its own. The delayed bag keeps its place.
- Orders are served first come, first served. A newer one goes ahead only if that makes nobody late.
  So in a long rush many orders are somewhat late, and none is given up to save the others.
- A bag that's packed or re-estimated later than expected goes to the back of the line. An unpacked
  bag that can't make its own promise is placed last, and then has its turn like any late order.
- An order that can't be on time is still sent, and so are goods that will thaw. They're flagged.
- Each decision plans afresh, but keeps the retimed plan if the fresh one would break a promise or
  thaw something. An order that's late in both may move either way. When the retimed plan is kept, a
  late order that the fresh one would bring sooner may move up, and picks before new orders do.
- A trip saves nothing if all its orders are late and it brings no frozen goods still frozen. Whether
  it leaves now or later, it doesn't go before an order that's ahead of all of them in the line, fits
  the rider, is packed or expected by then, and in its place would be less late or stay frozen. The
  oldest such order that makes no other late or thaw goes instead, or the trip if there's none.
- When an older order goes instead, the later trips that save nothing are planned again in turn: for
  the riders concerned if it leaves now, and otherwise for all. Nearby orders may join it or an earlier
  trip, but none of those is held for them.
- A late order may get later when a fresh plan is taken, so that an older late one can go first, or
  to end a wait that's too long. One that's placed after it never delays it, but a fresh plan may
  place a newer order first, even on the same trip, within the rule on turns.
- `MaxWait` counts from when the rider could first have left with any bag that's planned for them. A
  wait that would pass it ends at once, and doesn't run to the limit.
- A rider may be kept past `MaxWait` for any order, older or newer, that would otherwise be late or
  thaw, but not for an unpacked one that's late anyway.
- `MaxWait` doesn't limit how long a bag waits for a rider who's away. A late order may share that
  rider's next trip while another is idle, if that costs less time in all. One that's on time may wait
  too, while the retimed plan is kept.
- When a wait is ended, the first packed bag in the rider's plan that can go leaves, with the others
  of its trip if they can. Its own rider takes it ahead of their other trips, or else a spare one does.
- A spare rider is another at the depot, who'd be back for any trip of their own. They take the oldest
  packed order that they'd save from being late or thawing, or that's late anyway and waits for a
  trip of its own.
- Plans assume that an overdue rider needs as long again, until the service reports otherwise. If
  their return keeps being put off, late orders choose a rider as though the first estimate stood and
  they were overdue. Planned times still follow the latest estimate.
- Every warning of thawing, even a slow bag's, assumes that an overdue rider needs as long again. So
  does every quote.
- `MaxDetour` is only checked as an order joins a trip. A retimed trip isn't broken up for it, except
  that a corrected order that's no longer nearby moves if it's on time and frozen either way.
  Otherwise it may stay, if that harms nobody.
- A tie goes to a rider at the depot, then to the lower weight limit, then to the longest wait.
- A promise is met if the rider reaches the block at or before its time.
- If no rider can carry an order, its promise is judged as though one were found at once. An order
  that's on no trip may be called lost, but never at risk.
- The id of an order that has left can never be used again, so a redelivery needs a new one. A
  canceled order's id can.
- A quoted order is placed after every other, even an unpacked bag that can't make its own promise.
  It may join or hold a trip that a decision now would send off. If that starts a wait that a
  decision would end, or passes an order out of turn, the quote is for after that's put right, unless
  doing so would delay a late order.
- A quote doesn't keep a rider past `MaxWait` for a bag that can't make the wanted time anyway.
- Placing a booking delays no late order. In later decisions it's an ordinary order, so a fresh plan
  may put it ahead of one.
- A booking, or a promise that changes, keeps the plan that it was made in, as a decision does. So
  every order that's on time there is protected, and a bag that's slow just then loses its place.
- Asking for a new promise for an order that isn't late changes nothing, even if its goods will thaw.
