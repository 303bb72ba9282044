# Notes

## Open questions about the spec
- **Who may publish?** The spec only says "agents". Here an agent signs in with a token, and only the agent who listed a home can change it. Buyers don't sign in.
- **Does a home outside a buyer's limits count as beating one inside them?** Here it doesn't. Otherwise a home that the buyer can't afford could hide every home that they can.
- **What survives a disconnect or a restart?** Here listings do, and subscriptions don't. A buyer subscribes again, and gets the list as it is by then.

## Rules that must always hold
1. I'm only told about a home that's available, is within my limits, and isn't beaten by another such home.
2. I never miss a home like that. Homes that tie exactly are both on my list.
3. A home is only displaced by one that's at least as good on every preference of mine, and better on one.
4. After a sale, or any other change, my list is the one that a fresh subscription would get.
5. The notices tell me of every change to my list, once and in order, and of nothing else.
6. Once the broker has confirmed my listing, price change or sale, it isn't lost, and no one else can change my listing.
