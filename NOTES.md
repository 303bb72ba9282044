# Notes

## Rules that must always hold
For a buyer:

1. I'm only told about a home that's available, is within my limits, and isn't beaten by another such home. No line ever names a home that I've ruled out.
2. I never miss a home like that, and homes that tie exactly are both on my list. So after a sale, or any other change, my list is the one that a fresh subscription would get.
3. A home is only displaced by one that's at least as good on every preference of mine, and better on one.
4. However fast an agent sends changes, the notices tell me of every change to my list, once and in order, and of nothing else. If I fall too far behind for that, I'm sent my whole list again.
5. When I resume, the reply turns the list at my mark into the one that a fresh subscription would get, and each of its lines is true.
6. My confirmed search and mark survive any restart, crash or start that fails to open a port, until I forget the search or it expires.
7. Nobody without my key can read, move or delete my saved search.
8. When I rule a home out, nothing changes for any other search, or for the home's agent.

For an agent:

9. Once the broker has confirmed my listing, price change or sale, it isn't lost, and no one else can change my listing.
10. When agents have their own port, nothing sent to the buyers' port signs anyone in or changes a listing, and no crowd of buyers stops me from connecting, signing in and reporting a sale.
11. If the broker starts, every token in `AGENTS` can sign its agent in. No token of under 16 bytes ever signs anyone in.

## Other rules

### Listings
- Price and area are in whatever units the brokerage agrees on.
- An id can be listed again, by any agent, once its home is sold or withdrawn. `WITHDRAW` and then `LIST` is how to correct anything but a price.
- Setting the price that a home already has isn't an event, and its reply has the latest event's number.
- A listing belongs to its agent's name, and not their token. To take over the listings of an agent who has left, give that name a new token and restart.

### Searches
- Distances are rounded to a whole meter before they're compared, so two homes can tie on one. Places are rounded to six decimal places.
- Limits that contradict each other give an empty list.
- All that follows `not:` in a term is its id, so `not:price<=5` is `bad_id`.
- A connection has one subscription, which ends when it does. A `SUBSCRIBE`, `SAVE` or `RESUME` replaces it, unless that's rejected.

### Lists and notices
- A list is in order of the first preference, then the second, and so on. Of exact ties, the one that has had its price longer comes first.
- A notice names the event's own home first, then what it displaced, and then what resurfaced. The displaced homes are in the list's order, and so are those that resurfaced.
- In a notice, when several homes beat one whose price has changed, `by=` names the first of them on the new list. Any other home is displaced by the event's own home.
- A notice describes the market just after its event. A buyer who is behind may hear of a home that has since sold, and then hears of the sale.
- A price change for a home on the list is a notice even if price isn't a preference.

### Saved searches
- A `SAVE` that's both too broad and over `--max-saved` gets `too_broad`. A `SEEN` of too late an event gets `not_saved` if the search has been forgotten or has expired.
- The replies that name an event for `SEEN` are those to `SAVE`, `RESUME`, `SHOW` and `SEEN` itself. An event that this subscription hasn't reached that way is `bad_event`, even if another connection has moved the mark past it.
- An event that isn't a whole number under 2^63 is `bad_number`.
- In a reply to `RESUME`, a home that's on both lists at the same price has no line, even if its price moved in between. It has still gone behind its exact ties, as `SHOW` shows.
- A longer `--keep-saved` brings back no search that had expired by the time of the restart.
- Expiry goes by the machine's clock. An expired search stays in the data until a later `SAVE` or a new span clears it away, so until then, setting the clock back revives it.
- The data holds only a hash of each key, so a lost key can't be recovered.

### Connections
- Blank lines are ignored.
- A malformed request gets its own error on either port, and a malformed key counts as one.
- Neither port borrows the other's room, so a client of a full one gets `BYE full` even if the other is empty.
- A subscriber may stay silent for good, and anyone else for 10 minutes. A request has 30 seconds to arrive. A client that reads nothing for 60 seconds while the broker is waiting to send is disconnected.

### Starting and stopping
- `AGENTS` may also be a JSON object from tokens to names, or `{}` for no agents. A token's length is that of the bytes that its agent sends, after any JSON escapes are decoded.
- A token that's short or can't be sent is refused before a port or the data is opened, and the message shows no part of `AGENTS`, not even whose token it is.
- A client that connects while the broker is starting waits for its answer until every port is open and `--keep-saved` is applied.
- A shutdown doesn't wait to work out the lists and notices that buyers are still owed, or to save their changes that are still in line. They get `BYE draining` in their place.
