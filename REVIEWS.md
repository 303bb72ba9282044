# Reviews

## 2027-01-08, of 37115a3
**No bug was found.**

### What was tried
All of this was done to the built broker, over TCP.
- 25,788 random events and 384 kills. Every line of each list, notice and `RESUME` matched a new model, with many ties, relisted ids, distances, `not:ID`, and a `--history` of 1 to 1,000.
- The edges of ids, prices, places, addresses, request size, `AGENTS` and `--keep-saved`. Also odd Unicode, a request that's cut off, and a bad line among good ones.
- Another agent's home, 40 clients racing to `LIST`, `SAVE` or `FORGET`, kills and shutdowns while busy, expiry across a restart, a full port, and the 30-second and 10-minute limits.
- 100,000 homes, a `RESUME` of 100,000 lines, and a buyer with a list of 9,998 who stops reading.
- Data that's in use, reached through a link, replaced while in use, cut short, damaged, unable to grow, or written by the build before `not:ID`.

### For the owner to decide
Each of these was seen. They follow from the documented rules or from how the store works, but could hurt a user.
1. **Ruling a home out changes the buyer's other lines.** With a 300/100, b 400/200 and e 450/150 (price/area), `SUBSCRIBE not:b min:price max:area` gives a and e. The ticket says that the other lines stay as they are, which would give only a. This is NOTES.md's first open question.
2. **A buyer who doesn't send `SEEN` may never hear of a sale.** They `SAVE`, get `ARRIVED a`, and disconnect. Then a sells. `RESUME` gives `OK 2 0 changes`, since a wasn't on the list at their mark. Likewise, once one device has sent `SEEN`, another with the same key isn't told of the sales before it.
3. **A start that fails can still end saved searches.** Save one, stop, and start with `--keep-saved 1` and an agents' port that's taken. The broker exits with 1. After a start with the usual settings, `RESUME` gets `ERR bad_key`. Someone who takes `--keep-saved 180` to mean days would lose nearly every search, for good.
4. **A burst of sales takes minutes to reach a crowd.** With 100,000 homes and 200 buyers on one search, an agent withdrew 100 homes of their list in 0.1 s. The last notices arrived 136 s later, which is in line with README.md's cost for one sale.
5. **One client can keep other buyers out.** One took all 10,000 saved searches in 2.3 s, which the owner has accepted. With 1,024 open files, one local address also took all 616 of the buyers' connections, and a subscriber is never timed out.
6. **A request's work goes on after its client has gone.** 40 clients each sent the slowest kind of `RESUME`, with 99,999 homes on the list at its mark, and disconnected. A `SUBSCRIBE` then waited 107 s from their address, and 10 s from another. Behind a proxy, all buyers have one address.
7. **A saved search whose list has grown too long can't be read.** `RESUME` gets `ERR too_broad`, which says to add a limit, but no request gives the search's terms back. Ties count, so `max:beds` alone was too broad for a full market.
8. **A search within every count can be too long to send.** 100 ids of 32 characters and 10 distance limits get `BYE too_long`. This is NOTES.md's second open question.
9. **After a kill, data that's been cut short still opens.** With half of its journal, as from a bad copy, the broker served 16 of 50 homes and had lost the saved search. It only logged that it had removed 2 bytes. After a clean stop, it refuses the same cut, with exit code 4.

### What's called proved
In a scratch copy, `stet prove` still passed with all of these slips at once. None is in the program. README.md now calls these jobs only tested.
- `Buyer.resume` accepted an expired search, replied `OK 0 0 changes` in place of the changes, and kept the old subscription.
- `Buyer.save` replied with an empty list and no key.
- `Buyer.mark_seen` moved the mark past the event that it was given, and `forget` replied `OK` without deleting.
- `Buyer.subscribe` refused a list that fits.
- `reply.whole_list` left homes out.

README.md also said that changing the span drops no unexpired search. That's only so of the old span, and a shorter one ends searches at once.

## 2027-01-08, a second review, of e8007fe
**One bug was found, and it's one of speed.** No answer was wrong, and no confirmed change was lost.

### Bug: silent subscribers make an agent's batch of changes take minutes
- **Input.** Start on empty data, with `--agent-listen`. 2,000 buyers each send `SUBSCRIBE beds>=5 min:price`, and stay silent. On one connection, an agent sends `LIST hN price=300 area=100 beds=3 baths=1 year=1990 at=47.6,-122.3 address=1 Main St` for N from 0 to 9,999, and reads the replies after each 100.
- **The right answer** is 10,000 `OK`s in seconds. They take 1.1 s with no buyers, and no buyer is owed a line. README.md says that most events cost a buyer a few passes over their list, and these lists are empty. It gives 2,000 buyers as a size, and doesn't say that they slow an agent.
- **What it did.** The replies were right, but took 210 s, on four cores.

| Buyers | Listings | On one connection | Shared among 50 |
|-|-|-|-|
| 0 | 10,000 | 1.1 s | |
| 200 | 10,000 | 13 s | |
| 2,000 | 10,000 | 210 s | 28 s |
| 10,000 | 2,000 | 191 s | 36 s |

Ordinary searches show it too. With 100,000 homes, and 2,000 buyers who each wanted a home within 3 km of a place, 10,000 price cuts and then a `SOLD` took 206 s, against 0.9 s with no buyers. So the home that had sold stayed on the market for that long. The lists averaged 22 homes, and there were 4,911 notices in all. Meanwhile, a sale on another connection took under 0.1 s, so NOTES.md's rule 7 held.

### What else was tried
All of this was done to the built broker, over TCP. What README.md calls proved wasn't checked again.
- Memory limits of 256 and 512 MB (`STET_MEMORY`), with up to 2,000 buyers who ask for long lists, never read them, or stall one by one as prices change. Agents could always sign in and sell.
- 600 buyers flooding blank lines, rejected requests or `FORGET`. An agent waited 0.04 s at most.
- 12,000 subscribers, who all got the same 200 notices. The 2,000 ordinary searches' notices also led to the lists that `SHOW` or a new `SUBSCRIBE` gave.
- 800,000 price changes in a full market with `--history 100000`. Memory stayed under 90 MB, and the data under 70 MB. Then a kill, and a start with `--history 1`.
- A `RESUME` from exactly 100,000 events back, and one from a copy of a running broker's data.
- Clients that close their sending side early, a request sent a byte at a time between notices, CR LF, a byte order mark, HTTP and PROXY headers, and tokens that look like HTTP.
- Five signals, and a broker that's paused for 70 s with requests waiting.

### For the owner to decide
Each of these was seen. They follow from the documented rules or from the server library, or are small, but could hurt a user.
1. **Correcting a listing can end a buyer's subscription.** With `--max-list 2`, x beat three homes that didn't beat each other. Its agent mended its address by `WITHDRAW` and `LIST`, as NOTES.md says to. The buyer got `ENDED too_broad`, though their list was just x before and after, and didn't hear when x sold.
2. **A search expires even if its buyer keeps resuming it.** With `--keep-saved 4`, three `RESUME`s 1.2 s apart got `OK 0 0 changes`, and the fourth got `ERR bad_key`. A client has to send `SEEN` even when there was nothing to see.
3. **When memory is short, a sale cuts off subscribers who were already accepted.** With 256 MB and a full market, 912 buyers got lists of 3,176 homes, and later ones had their connections reset. One sale then reset 6 of the 912, with no notice or `BYE`.
4. **A `SAVE` whose client has gone still takes a place.** With `--max-saved 3`, three clients sent `SAVE` and closed at once. The next got `ERR too_many`. Nobody has those keys, so only expiry frees the places.
5. **An agent who closes without reading loses the rest of their batch.** Of 200 `LIST`s sent that way, one was saved. One who closed only their sending side, and read the replies, had all 2,000 saved.
6. **A slow reader is taken for one who has stopped.** A buyer who read 2 KB every second, with megabytes of notices waiting, was disconnected. At 20 KB a second they weren't.
7. **A token with spaces is accepted at startup, but can't sign in.** With `AGENTS='ann:correct horse battery staple'`, sending it gets `ERR syntax`.
8. **An address in Latin-1 gets a misleading error.** A `LIST` with `12 Peña St` in that encoding gets `ERR unknown there's no such command`, and the connection closes.
