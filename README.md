# Unbeaten Listings Feed

This broker gives home buyers fewer and better notices. It tells a buyer about a home only when no other available home beats it on everything they care about.

Agents publish listings, price changes and sales over TCP. Each buyer subscribes with firm limits, such as a budget, and with preferences, such as a lower price, more space and a shorter way to work. The broker keeps a list of the unbeaten homes for each buyer, and tells them which home arrived, which it displaced and which resurfaced after a sale.

## A first example

Build the broker, and start it with one agent, whose name is ann:

    stet build
    AGENTS=ann:0123456789abcdef0123456789abcdef tmp/main --listen 127.0.0.1:7000 --agent-listen 127.0.0.1:7001

In these examples, you type what follows each `>`, and the other lines come from the broker. Each example goes on from the one before, and the first begins with no saved data.

In a second terminal, connect as a buyer with `nc 127.0.0.1 7000`. This buyer can pay 600,000 and needs two beds. They'd like a home that's cheap, large and near their work:

    > SUBSCRIBE price<=600000 beds>=2 min:price max:area min:distance(47.61,-122.33)
    OK 0 0

Nothing has happened yet, so their list is empty. In a third terminal, connect as the agent with `nc 127.0.0.1 7001`. Each change to the market is an *event*, and its reply has the event's number:

    > AGENT 0123456789abcdef0123456789abcdef
    OK ann
    > LIST elm price=550000 area=1200 beds=3 baths=1 year=1962 at=47.66,-122.35 address=12 Elm St
    OK 1
    > LIST oak price=520000 area=1400 beds=3 baths=2 year=1998 at=47.63,-122.32 address=4 Oak Ave
    OK 2
    > PRICE elm 530000
    OK 3
    > SOLD oak
    OK 4

Meanwhile the buyer gets these notices. They aren't told of the price cut, because oak still beat elm then.

    NOTICE 1 1
    ARRIVED elm price=550000 area=1200 beds=3 baths=1 year=1962 at=47.66,-122.35 distance(47.61,-122.33)=5758 address=12 Elm St
    NOTICE 2 2
    ARRIVED oak price=520000 area=1400 beds=3 baths=2 year=1998 at=47.63,-122.32 distance(47.61,-122.33)=2347 address=4 Oak Ave
    DISPLACED elm by=oak
    NOTICE 4 2
    SOLD oak
    RESURFACED elm price=530000 area=1200 beds=3 baths=1 year=1962 at=47.66,-122.35 distance(47.61,-122.33)=5758 address=12 Elm St

### Saving a search, and catching up
A buyer who is going to leave sends `SAVE` in place of `SUBSCRIBE`, and keeps the key. It's random, so yours will differ:

    > SAVE price<=600000 min:price max:area
    OK 4 1 key=5f0c9e1b7a3d48c2916e0b4fd27a83c5
    HOME elm price=530000 area=1200 beds=3 baths=1 year=1962 at=47.66,-122.35 address=12 Elm St

The buyer disconnects. While they're away, the agent lists fir, cuts its price and sells elm:

    > LIST fir price=580000 area=1500 beds=3 baths=2 year=2004 at=47.68,-122.3 address=9 Fir Ct
    OK 5
    > PRICE fir 560000
    OK 6
    > SOLD elm
    OK 7

On a new connection, even after the broker has restarted, the buyer sends their key and gets just the net changes. They then say that they've read them:

    > RESUME 5f0c9e1b7a3d48c2916e0b4fd27a83c5
    OK 7 2 changes
    SOLD elm
    ARRIVED fir price=560000 area=1500 beds=3 baths=2 year=2004 at=47.68,-122.3 address=9 Fir Ct
    > SEEN 7
    OK 7

### Ruling a home out
A buyer who has seen fir and doesn't want it adds the limit `not:fir` to their `SUBSCRIBE` or `SAVE`:

    > SUBSCRIBE price<=600000 not:fir min:price max:area
    OK 7 0

They hear no more of it, even if that id is listed again, and an id needn't be on the market to be ruled out. Like any home outside their limits, it beats nothing, so a home that only fir beat would now be on their list. A saved search's terms can't change, so to rule out one more home, save a new search and `FORGET` the old one.

## Running it

| Option | Default | Range | What it sets |
|-|-|-|-|
| `--listen HOST:PORT` | It's required | | Where buyers connect |
| `--agent-listen HOST:PORT` | The buyers' port | | Where agents connect |
| `--data PATH` | `data` | | The folder that keeps the listings and saved searches |
| `--max-list N` | 5,000 | 1 to 10,000 | The most homes that one buyer's list may have |
| `--history N` | 10,000 | 1 to 100,000 | How many events a buyer may fall behind before they're sent their whole list again |
| `--max-saved N` | 10,000 | 0 or more | The most searches that may be saved, by all buyers together |
| `--keep-saved SECONDS` | 15,552,000, which is 180 days | 1 or more | How long a saved search lasts after its `SAVE` or its latest `SEEN` |

Write the numbers without commas. **`--keep-saved` also applies to the searches that are already saved,** so a shorter span can end them at once.

### Tokens
The environment variable `AGENTS` has a `name:token` for each agent, with commas between them. An agent may have several tokens, but two agents can't share one. The broker refuses to start if any token is under 16 bytes, or can't be sent in an `AGENT` request because it has whitespace or is over 4,090 bytes. Buyers need no token.

**Make each token from 16 random bytes,** since nothing slows a guesser of long tokens.

### Ports
Once its ports are open, the broker prints `listening on HOST:PORT`, and then `agents on HOST:PORT` if they have their own. Port 0 picks a free one.

**There's no TLS,** so keep the broker on a private network or behind a proxy that adds it.

**Keep the agents' port out of buyers' reach,** by a firewall or a private address. Anyone who can reach it can fill it, even without a token. If you leave out `--agent-listen`, one port serves everyone. Buyers can then try tokens there, and can take every connection, so that an agent gets `BYE full` and a home that has sold stays on their lists.

### Exit codes
| Code | Meaning |
|-|-|
| 0 | The broker was shut down, by SIGTERM or Ctrl-C |
| 1 | A port couldn't be opened, or something else failed. If it was a port, the saved searches and their span are as they were |
| 2 | An option or `AGENTS` is missing or wrong, or the data folder can't be made |
| 3 | Another broker is using the data |
| 4 | The data is damaged |

Stet's server library also exits with 101 after a panic outside any connection, 102 if memory runs out, and 143 if a shutdown interrupts a write.

## The protocol
A request is one line of UTF-8, of up to 4,096 bytes. Events are numbered from 1. A notice may come before a reply, but never inside one.

With two ports, the agents' port serves only an agent's requests, and the buyers' port only a buyer's.

### An agent's requests
| Request | Reply |
|-|-|
| `AGENT token` | `OK name`. The other requests need this first |
| `LIST id price=N area=N beds=N baths=N year=N at=LAT,LON address=TEXT`, in that order | `OK event`, once it's on disk |
| `PRICE id N`, `SOLD id`, `WITHDRAW id` | The same. Only the agent who listed the home can change it |

An id is 1 to 32 letters, digits and hyphens, and its case matters. A price is 1 to 2,000,000,000, an area 1 to 1,000,000, beds and baths 0 to 1,000, and a year 1 to 9,999. All of those are whole numbers. An address is the rest of the line, and has 1 to 200 bytes.

**An agent should read every reply before closing,** since a change that wasn't confirmed may not be saved.

### A buyer's requests
| Request | Reply |
|-|-|
| `SUBSCRIBE term …` | `OK event count`, and then that many `HOME home` lines |
| `SHOW` | The same, for the subscription's list as it is now |
| `UNSUBSCRIBE` | `OK` |
| `SAVE term …` | As for `SUBSCRIBE`, with `key=KEY` at the end of the first line, once the search is on disk |
| `RESUME key` | `OK event count changes`, and then that many lines in a notice's forms. If the mark is older than `--history`, `OK event count whole` and the `HOME` lines |
| `SEEN event` | `OK mark`, once it's on disk |
| `FORGET key` | `OK`, once it's on disk |

A term is a limit (`measure<=N`, `measure>=N` or `not:id`) or a preference (`min:measure` or `max:measure`). A measure is `price`, `area`, `beds`, `baths`, `year` or `distance(LAT,LON)`, which is in meters as the crow flies. A limit's number is 0 to 2,000,000,000.

A search has up to 100 of `not:id`, counting repeats, up to 16 other limits, and 1 to 8 preferences, each on a different measure. They can come in any order, and have to fit in one request.

### Notices
An event that changes a buyer's list sends them `NOTICE event count`, and then that many of these lines.

| Line | Meaning |
|-|-|
| `ARRIVED home` | It joins the list, because it was listed or its price changed |
| `REPRICED home` | It stays on the list, at a new price |
| `RESURFACED home` | It joins the list, because the home that beat it no longer does |
| `DISPLACED id by=id` | It leaves the list, because the other home beats it |
| `SOLD id`, `WITHDRAWN id` | It leaves the list, and the market |
| `PRICED-OUT id` | It leaves the list, because its new price is outside the limits |

The broker may also send these without being asked:
- `RESET event count` and its `HOME` lines replace the list of a buyer who has fallen further behind than `--history`.
- `ENDED too_broad …` ends a subscription whose list would pass `--max-list`. A list is never cut short.
- `BYE reason` comes before the broker closes a connection. The reason is `idle`, `too_long` for a request of over 4,096 bytes, `full` if the port has no room, or `draining` at a shutdown. There's no `BYE` after an `ERR` that closes the connection, or if the client has stopped reading, or the broker has no memory left for their list.

### Saved searches
A search's *mark* is the last event that its buyer has seen. It starts at the event in the reply to `SAVE`, and only `SEEN` moves it, never back. `SAVE` and `RESUME` have the connection *follow* the search, until `UNSUBSCRIBE`, another subscription or `ENDED`. Several connections can follow one, and after a `FORGET` they go on as plain subscriptions. None of these requests is an event.

**A buyer should send `SEEN` after every `RESUME` and notice,** even a `RESUME` with no changes. Otherwise their search can expire while it's in use, and `RESUME` won't report the sale of a home that arrived after their mark.

`RESUME` compares the list at the mark with the list now, and only the second is held to `--max-list`. An id that was listed again is another home, so it can have two lines.
1. First come the homes that left, in the old list's order. Each is `SOLD` or `WITHDRAWN`, or else `PRICED-OUT`, or else `DISPLACED` by the first home on the new list that beats it.
2. The rest follow in the new list's order. A home is `REPRICED` if it's on both lists at different prices, `RESURFACED` if it joined and was available at the mark at today's price, and `ARRIVED` if it joined otherwise.

A search expires, as if forgotten, once `--keep-saved` has passed since its `SAVE` or its latest accepted `SEEN`, even if it's being followed or the broker is stopped. Anyone who has its key can read, move or delete it.

### Errors
A request that's rejected gets `ERR word explanation`, and changes nothing. After these words, the connection stays open.

| Word | When |
|-|-|
| `bad_text` | The line begins with a command, but isn't UTF-8 |
| `syntax` | The command has the wrong words, or has them in the wrong order |
| `bad_id` | An id isn't 1 to 32 letters, digits and hyphens |
| `bad_number` | A number isn't whole, or is out of its range |
| `bad_place` | A place isn't a latitude and a longitude in degrees, as in `47.61,-122.33` |
| `bad_address` | An address is blank, is over 200 bytes or has a control character |
| `not_agent` | A change to the market comes before `AGENT` |
| `exists` | `LIST` names a home that's already available |
| `full` | `LIST` finds 100,000 homes on the market |
| `missing` | No available home has that id |
| `not_yours` | Another agent listed that home |
| `bad_measure` | A term names an unknown measure |
| `bad_search` | A search has no preference, too many terms of one kind, or two preferences on one measure |
| `too_broad` | The list would have more homes than `--max-list` |
| `not_subscribed` | `SHOW` or `UNSUBSCRIBE` comes from a connection that has no subscription |
| `too_many` | `SAVE` finds as many unexpired searches as `--max-saved`. All buyers share that room, so one can fill it |
| `bad_key` | The key is malformed, unknown, forgotten or expired |
| `not_saved` | `SEEN` comes from a connection that follows no saved search |
| `bad_event` | `SEEN` names a later event than this subscription's replies, notices and resets have |

After these, the broker closes the connection, and runs none of its later lines. Only `unsure` may have changed something.

| Word | When |
|-|-|
| `unknown` | The line's first word isn't a command |
| `wrong_port` | A well-formed request was sent to the wrong one of two ports |
| `bad_token` | No agent has that token |
| `try_later` | The client's address has tried too many tokens |
| `down` | Saving the change failed, and it wasn't saved |
| `unsure` | Saving the change failed, and it may or may not have been saved |

## What's proved, and what's only tested
`stet prove` checks the proved rules for every input. `stet test --thorough --scripts` tries the tested ones on examples and random runs. Most of the proofs are about what the broker works out. Reading a request and sending its answer are only tested.

A home *belongs* on a buyer's list if it's available, meets every limit, and isn't beaten by another such home. One home beats another if it's worse on no preference and better on one, so exact ties both belong.

### A buyer's list and notices
These rules are proved:
- A fresh list has each home that belongs, once, and no others. So does the list after each event, which makes it the one that a fresh subscription would get.
- A list is found too long exactly when more homes belong on it than its limit allows.
- Each line of a notice is true, as the table of notices has it. So a `DISPLACED` home is beaten by the one that's named, which is on the list.
- Each home that joins the list, leaves it or changes price on it has one line, and no other home has any. A buyer who applies the lines to their list gets the new list.
- A subscription catches up by one event at a time, with the notice for that event. A buyer who is further behind than the broker remembers gets a fresh list for the same search.
- A waiting buyer only skips an event that leaves their list as it is. Once an event has been checked against the waiting buyers, each is either past it or marked to catch up.
- An accepted `SUBSCRIBE` gets a fresh list for the search that was asked for.
- A refused `SUBSCRIBE`, `SAVE` or `RESUME` leaves the old subscription as it was.

These are only tested:
- The distance between two places is worked out correctly.
- A list or a notice is written with the right words, in the right order, and with no line left out. Random runs compare every line with a plain model of the spec, for searches of every size, with buyers who lag and a broker that restarts.
- When several homes beat one, `by=` names the right one of them.
- `SHOW` replies with the list as it is now.
- The limit on a list is `--max-list`, and a list gets `ERR too_broad` or `ENDED` just when it was found too long. The broker remembers as many events as `--history` says.
- Each saved event is checked against the waiting buyers. One who is marked to catch up is woken, and goes on from the last event that they skipped.
- Each line is sent once, and in order.

### An agent's listings
These rules are proved:
- A listing, a price change, a sale or a withdrawal does what was asked to that home, and changes no other available home. One that's refused changes nothing.
- A listing is accepted exactly when its id is free and the market's count of homes is under its limit. Any other change is accepted exactly when the home is available and is that agent's.
- No change rewrites the past that the broker remembers, so a buyer who is behind sees the market as it was.
- No id is on the market twice, and a home is only listed, repriced or taken off in its own agent's name. The store also checks both on every change.

It's only tested that the count of homes is right.

### Saved searches
These rules are proved:
- `RESUME` works from the search that's saved under its key, and changes no saved search.
- Each line that it works out is true, as described above. Each home that left the list, joined it or is on it at another price has one line, and no other home has any. Those that left come first.
- A buyer who applies those lines to the list at their mark has the homes that a fresh subscription would get, with today's facts. It has to be the list at the mark, without any notices that they've read since.
- If the broker no longer remembers the mark, it works out a fresh list instead.
- `SEEN` changes no search but the one that its connection follows, and `FORGET` none but the one under its key.
- Saving a search drops or alters no other that hasn't expired. A shorter `--keep-saved` can expire them at once, though.
- A search's terms never change, and its mark never goes back. The store also checks this on every change.

These are only tested:
- `SAVE` subscribes with the terms that it was given, saves them, and replies with their list and key. The new search's mark is that reply's event.
- `RESUME` replies with the changes or the list that it worked out, and the notices go on from there. Random runs compare the changes since every remembered mark with the model's.
- A connection follows the right search, and `SEEN` accepts just the events that it has reached.
- `SEEN` moves the mark to the event that it names, `FORGET` deletes its search, and an expired search is refused.
- `--max-saved` and `--keep-saved` are applied.
- No key is logged or saved.

Nothing checks that a key can't be guessed. That rests on its 16 random bytes, and on SHA-256.

### Ruling homes out
These rules are proved:
- No list has a home that its search rules out. No line of a notice or of the changes since a mark names one, even after `by=`.
- `SUBSCRIBE` changes nothing that's saved, and `SAVE` only changes the saved searches, so neither touches a listing.

It's only tested that `SAVE` keeps the ids that its search rules out, and that other buyers still hear of those homes.

### Signing in, and the two ports
These rules are proved:
- A connection only changes a listing in the name that it last signed in with, which is the one that Stet's library found for its token.
- With `--agent-listen`, nothing that's sent to the buyers' port signs anyone in or changes a listing.
- No token of under 16 bytes signs anyone in, since its length is checked at every sign-in.

These are only tested:
- A token signs in the right agent.
- A token that's short or can't be sent stops the broker from starting. If the broker does start, every token in `AGENTS` signs in.
- Each connection is treated as belonging to the port that it came to. That port serves its own requests, and the others get `ERR wrong_port`.

Stet's library only slows guesses of under 16 bytes, which can't be right, and nothing here tests that it does.

### Connections, failures and crowds
All of these are only tested:
- A request is read correctly, and reaches the code for it. One that isn't UTF-8 gets `ERR bad_text`, changes nothing and leaves the connection open.
- The time limits are kept, a shutdown says goodbye, and clients who act at once get the right answers.
- A change that was confirmed or announced, a buyer's included, survives a crash, a power failure or a failing disk.
- A start that can't open a port changes no saved search, and one that succeeds applies `--keep-saved` before it answers.
- No crowd of buyers keeps an agent from connecting to their own port and reporting a sale (test/crowds.py and test/agent_room.py).
- Other clients are served while buyers keep the broker busy (test/busy.py), or keep saving searches (test/saved_searches.py).
- Subscribers who are owed no line don't hold up an agent's batch (test/silent_buyers.py), and their lists leave memory for its changes (test/little_memory.py).

### Where the proofs stop
- The proofs are about one step: if a list was right before an event, it's right after it. Stet's store is trusted to keep the data, and to give each step a later state of the same market.
- They suppose that the saved market is consistent. An empty one is, and every change keeps it so, but opening the data only checks it for damage.
- They cover the calls that return. A panic isn't ruled out. It would close that client's connection, or stop the broker if it came while an event was being checked against the waiting buyers.
- They take the distance between two places as given, and assume that its formula returns.

## Size
The market holds 100,000 available homes, and test/full_size.py runs the built broker with that many. Most events cost a buyer a few passes over their list. If a home on the list sells or gets dearer, the broker scans the market for that buyer, which takes about 15 ms at full size, or up to 55 ms with 100 homes ruled out. On four cores, a sale that was on every list reached 200 buyers in 1 s using 100 MB, and 2,000 in 10 s using 230 MB.

Subscribers slow an agent a little, even if they're owed no line, since each change is checked against all of them on the core that serves the connections. These are the times for 10,000 changes on one connection, with the replies read after each 100, on four cores of a shared machine:

| Subscribers | Changes | Time |
|-|-|-|
| None | Listings | 6 s |
| 200 of `beds>=5 min:price` | Listings with three beds | 7 s |
| 2,000 of those | The same | 9 s |
| 10,000 of those | The same | 18 s |
| 2,000 who each want a home within 3 km of a place | Price cuts in a full market | 20 s |

So 2,000 such subscribers add about 0.3 ms to a change, or 1.5 ms with a distance. A sale that was on all 2,000 lists then reached them in 0.6 s. A buyer costs more if they're woken, which happens when they're owed a line, and sometimes when they aren't if their list has over 256 homes.

Other clients are served during the scans, which test/busy.py checks. Slow notices wait in one queue, and `SUBSCRIBE`, `SAVE`, `RESUME` and `SHOW` in another. Buyers' changes wait in a third, and go to the disk 64 at a time. In each, the clients' addresses take turns, so behind a proxy it's first come, first served.

`RESUME` scans the market twice. The list at a mark has no limit, and its cost grows with the square of its length, apart from ties. With all 100,000 homes on it, that takes about 9 s of one core (test/longest_resume.py).

The longest list takes about 200 KB to keep, and 3 MB while it's being sent. About two thirds of the limit on open files (`ulimit -Hn`) can be connections. The agents' port gets an eighth of those, or 64 if that's more, but never over half. So 1,024 files make room for 88 agents and 616 buyers.
