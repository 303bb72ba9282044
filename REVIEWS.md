# Reviews

## 2027-01-08, of 37115a3
**No bug was found.**

### What was tried
All of this was done to the built broker, over TCP.
- 25,788 random events and 384 kills. Every line of each list, notice and `RESUME` matched a new model, with many ties, relisted ids, distances, `not:ID`, and a `--history` of 1 to 1,000.
- The edges of ids, prices, places, addresses, request size, `AGENTS` and `--keep-saved`. Also odd Unicode, a request that's cut off, and a bad line among good ones.
- Another agent's home, 40 clients racing to `LIST`, `SAVE` or `FORGET`, kills and shutdowns while busy, expiry across a restart, a full port, and the 30-second and 10-minute limits.
- 100,000 homes, a `RESUME` of 100,000 lines, and a buyer with a list of 9,998 who stops reading.
- Data that's in use, reached through a link, replaced while in use, cut short, damaged, unable to grow, or written by the build before `not:ID`.

### For the owner to decide
Each of these was seen. They follow from the documented rules or from how the store works, but could hurt a user.
1. **Ruling a home out changes the buyer's other lines.** With a 300/100, b 400/200 and e 450/150 (price/area), `SUBSCRIBE not:b min:price max:area` gives a and e. The ticket says that the other lines stay as they are, which would give only a. This is NOTES.md's first open question.
2. **A buyer who doesn't send `SEEN` may never hear of a sale.** They `SAVE`, get `ARRIVED a`, and disconnect. Then a sells. `RESUME` gives `OK 2 0 changes`, since a wasn't on the list at their mark. Likewise, once one device has sent `SEEN`, another with the same key isn't told of the sales before it.
3. **A start that fails can still end saved searches.** Save one, stop, and start with `--keep-saved 1` and an agents' port that's taken. The broker exits with 1. After a start with the usual settings, `RESUME` gets `ERR bad_key`. Someone who takes `--keep-saved 180` to mean days would lose nearly every search, for good.
4. **A burst of sales takes minutes to reach a crowd.** With 100,000 homes and 200 buyers on one search, an agent withdrew 100 homes of their list in 0.1 s. The last notices arrived 136 s later, which is in line with README.md's cost for one sale.
5. **One client can keep other buyers out.** One took all 10,000 saved searches in 2.3 s, which the owner has accepted. With 1,024 open files, one local address also took all 616 of the buyers' connections, and a subscriber is never timed out.
6. **A request's work goes on after its client has gone.** 40 clients each sent the slowest kind of `RESUME`, with 99,999 homes on the list at its mark, and disconnected. A `SUBSCRIBE` then waited 107 s from their address, and 10 s from another. Behind a proxy, all buyers have one address.
7. **A saved search whose list has grown too long can't be read.** `RESUME` gets `ERR too_broad`, which says to add a limit, but no request gives the search's terms back. Ties count, so `max:beds` alone was too broad for a full market.
8. **A search within every count can be too long to send.** 100 ids of 32 characters and 10 distance limits get `BYE too_long`. This is NOTES.md's second open question.
9. **After a kill, data that's been cut short still opens.** With half of its journal, as from a bad copy, the broker served 16 of 50 homes and had lost the saved search. It only logged that it had removed 2 bytes. After a clean stop, it refuses the same cut, with exit code 4.

### What's called proved
In a scratch copy, `stet prove` still passed with all of these slips at once. None is in the program. README.md now calls these jobs only tested.
- `Buyer.resume` accepted an expired search, replied `OK 0 0 changes` in place of the changes, and kept the old subscription.
- `Buyer.save` replied with an empty list and no key.
- `Buyer.mark_seen` moved the mark past the event that it was given, and `forget` replied `OK` without deleting.
- `Buyer.subscribe` refused a list that fits.
- `reply.whole_list` left homes out.

README.md also said that changing the span drops no unexpired search. That's only so of the old span, and a shorter one ends searches at once.
