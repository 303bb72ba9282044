# Unbeaten Listings Feed

A broker that tells a home buyer about a listing only when no other available home beats it on everything they care about. Agents publish listings, price changes and sales over TCP. Each buyer subscribes with firm limits and preferences, and is told which home arrived, which it displaced and which resurfaced.

## Running it

    stet build
    AGENTS=ann:0123456789abcdef0123456789abcdef tmp/main --listen 127.0.0.1:7000

`AGENTS` has a `name:token` for each agent, with commas between them. Make each token from 16 random bytes. Listings are saved in `./data`, or the folder that `--data` names. There's no TLS, so keep the broker on a private network or behind a proxy that adds it.

Open two connections, as with `nc 127.0.0.1 7000`. A buyer sends this on one:

    SUBSCRIBE price<=600000 beds>=2 min:price max:area min:distance(47.61,-122.33)

An agent sends this on the other:

    AGENT 0123456789abcdef0123456789abcdef
    LIST elm price=550000 area=1200 beds=3 baths=1 year=1962 at=47.66,-122.35 address=12 Elm St
    LIST oak price=520000 area=1400 beds=3 baths=2 year=1998 at=47.63,-122.32 address=4 Oak Ave
    PRICE elm 530000
    SOLD oak

The buyer gets the lines below. They aren't told of the price cut, because oak still beat elm then.

    OK 0 0
    NOTICE 1 1
    ARRIVED elm price=550000 area=1200 beds=3 baths=1 year=1962 at=47.66,-122.35 distance(47.61,-122.33)=5758 address=12 Elm St
    NOTICE 2 2
    ARRIVED oak price=520000 area=1400 beds=3 baths=2 year=1998 at=47.63,-122.32 distance(47.61,-122.33)=2347 address=4 Oak Ave
    DISPLACED elm by=oak
    NOTICE 4 2
    SOLD oak
    RESURFACED elm price=530000 area=1200 beds=3 baths=1 year=1962 at=47.66,-122.35 distance(47.61,-122.33)=5758 address=12 Elm St

## The protocol
A request is one line of UTF-8, of up to 4,096 bytes. Each change to the market is an *event*, and they're numbered from 1.

| Request | Reply |
|-|-|
| `AGENT token` | `OK name`. The next four requests need this first |
| `LIST id price=N area=N beds=N baths=N year=N at=LAT,LON address=TEXT`, in that order | `OK event`, once it's on disk |
| `PRICE id N`, `SOLD id`, `WITHDRAW id` | The same |
| `SUBSCRIBE term …` | `OK event count`, and then that many `HOME home` lines |
| `SHOW` | The same, for the subscription's list as it is now |
| `UNSUBSCRIBE` | `OK` |

A term is a limit (`measure<=N` or `measure>=N`) or a preference (`min:measure` or `max:measure`). A measure is `price`, `area`, `beds`, `baths`, `year` or `distance(LAT,LON)`, which is in meters as the crow flies. A search has up to 16 limits, and 1 to 8 preferences.

An event that changes a buyer's list sends them `NOTICE event count`, and then that many of these lines. A notice may come before a reply, but never inside one.

| Line | Meaning |
|-|-|
| `ARRIVED home` | It joins the list, because it was listed or its price changed |
| `REPRICED home` | It stays on the list, at a new price |
| `RESURFACED home` | It joins the list, because the home that beat it no longer does |
| `DISPLACED id by=id` | It leaves the list, because the other home beats it |
| `SOLD id`, `WITHDRAWN id` | It leaves the list, and the market |
| `PRICED-OUT id` | It leaves the list, because its new price is outside the limits |

The broker may also send these:
- `ERR word explanation` rejects a request, which then changes nothing. src/rejection.stet lists the words. There are two more for a failed save: `down` if the change wasn't saved, and `unsure` if it may have been.
- `RESET event count` and its `HOME` lines replace the list of a buyer who has fallen over 10,000 events behind (`--history`).
- `ENDED too_broad …` ends a subscription whose list would pass 5,000 homes (`--max-list`). A list is never cut short.
- `BYE reason` comes before the broker closes a connection. The reason is `idle`, `too_long`, `full` or `draining`, which is a shutdown.

## What's proved, and what isn't
These are proved of the functions that pick a list from the homes that they're given (src/frontier.stet and src/search.stet):
- A home competes exactly when it meets every limit, and beats another exactly when it's worse on no preference and better on one.
- A fresh list has every competing home that nothing beats, and no others, so exact ties both stay. It's refused only if there are more of those than the limit.
- After a listing, a price change or a sale, the updated list has the same homes as a fresh one, unless the update is refused as too long. An update only removes the offer that ended, and homes that the new offer beats.

The store checks on every change that an id has at most one available home, and that an offer is only ever changed by ending it.

The rest is only tested:
- That those functions are given the right homes for each event, that a feature or a distance is read correctly, and that an update is refused only when it is too long.
- The notices. Random runs check each line against a plain model of the spec, with buyers who lag and a broker that restarts.
- Parsing, sign-in, that only its agent can change a listing, and clients that act at once.
- That a confirmed or announced change survives a crash, a power failure or a failing disk.

## Size
The market holds 100,000 available homes, and test/full_size.py runs the built broker with that many. Most events cost a buyer one pass over their list. If a home on the list sells or gets dearer, the broker scans the market for that buyer, which takes about 15 ms at full size. On four cores, a sale that was on every list reached 200 buyers in 1 s using 100 MB, and 2,000 in 10 s using 230 MB. Other clients are served meanwhile.
