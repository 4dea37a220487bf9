# Notes

## Open questions
- **Is the limit six orders or six restaurants?** It's taken as six orders. A restaurant may have several of them, and each takes its own share. So a seventh order is refused, even if there are only two restaurants. Six restaurants would still need some limit on orders, since each one can triple the search for routes.
- **What is a contract cap, and who pays what it cuts off?** It's taken as the most that one order may be charged, so a restaurant with two orders capped at 10.00 can pay 20.00. The cooperative's subsidy pays the rest, so one restaurant's contract never raises another's bill. The alternatives are one cap on a restaurant's whole statement, and passing what's cut off to the others first.
- **May sharing cost a restaurant more than riding alone?** It can on a one-way run, as when orders lead in opposite directions or can't share the bag. A restaurant with several orders can lose on a round trip too: if its two orders fill the bag for 6.00, and another restaurant's order to the same door forces a second trip, it pays 8.00 and the other 4.00. The spec only asks to show the price alone, so the bill shows the loss, and only a cap limits it. The alternative is to charge at most the price alone, and have the subsidy pay the rest.

## Rules that must always hold
1. The restaurants' charges and the cooperative's subsidy add up to the courier's pay, to the cent.
2. A cap never reduces the courier's pay, and never raises anyone else's charge.
3. No order is charged more than its cap or its share, or less than nothing.
4. Every priced route collects each of its orders before delivering it, leaves none behind, and never overfills the bag.
5. Every priced route is the best one: by the given travel times, no other route for those orders is quicker.
6. An order's share is what it adds to the pay, averaged over every order of joining, to within a cent.
7. Identical orders on identical terms pay the same, within a cent.
8. Adding an order never makes a group cheaper.
9. Each restaurant gets one statement, for all of its orders and nobody else's.
10. A run always gets a bill, unless a rule below refuses it.

## Other rules
- Only travel is paid by the hour, and a part of a cent is rounded up for the courier. Time at a stop is what `per_order` is for.
- If riding through another listed place is quicker than the direct time, the route goes that way, even if no order stops there. In a tie, it goes direct.
- Cents left over from rounding go to the orders with the largest fractions, and in a tie to the one listed first. Caps apply after that. Two restaurants with the same three orders can so differ by three cents.
- Among equally quick routes, the order listed first is served first.
- A restaurant's price alone is for one run with all of its own orders, at the same rates and with no cap.
- Restaurants are listed as they first appear in the run.
- Names of places and restaurants are compared exactly, including case and spaces. A name may be blank.
- A run with no orders costs nothing, whatever the minimum.
- A run is refused if it has over six orders, an order bigger than the bag, a place that's unknown or listed twice, a table that isn't square, or a time other than 0 from a place to itself.
- The command also refuses an unknown or repeated field, a negative number, a time or size written with a point (even 180.0), and money with a part of a cent.
- Times and sizes are whole numbers below 2^32, and pay is at most 100 trillion, so that the arithmetic stays exact.
