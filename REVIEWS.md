# Reviews

## 2027-01-09, at 61f0c7c
One bug, which is a slowdown. No wrong set, unsafe radius, wrong copy or lost report was seen, beyond the gaps below.

### What was tried
All of it was on the built program, over real sockets.
- **Sets:** 120 random runs against a separate model, with about 5,800 saved reports, late counts, ranges, shared spots, the poles, the date line and restarts. Each radius was walked to its edge in 24 directions.
- **Input:** odd numbers and spacing, the limits of each field, datagrams of 0 to 65,000 bytes, wrong tokens and cookies, odd files of hunters, and IPv6.
- **Time:** cookies and a subscription, by the real clock, for 30 minutes.
- **Data:** ten kills while busy, ten keepers racing for one edition, a second broker on one folder, a folder that's linked, replaced or removed, files that are cut short or damaged, a disk that refuses writes, and full memory.
- **Size:** a million marks, with up to 10,000 subscribers among them or far away.

### Bug: one hunter's reports can hold everyone up, though they touch nobody's set
**Input,** with `--nearest 5`:
1. Keepers list a million marks over Spain. Mark `i`, from 0 to 999999, is at latitude `37 + 0.006 * (i div 1000)` and longitude `-9 + 0.01 * (i mod 1000)`.
2. 1,000 hunters in Wellington each send `AT 1 -41.29 174.78 1000`, and acknowledge the empty set.
3. A hunter who isn't a keeper sends their 20 reports at once: `LISTED 2000000 37 0.99`, `LISTED 2000001 37.0001 0.99`, and so on northward.
4. Meanwhile, another hunter checks in again and again at `40 -4`.

**Right answer:** 20 prompt `OK`s, and prompt check-ins. The new marks are 12,719 km from hunters who asked for 1 km, so no set or radius changes. NOTES.md only warns of work for the sets that a report touches, and of holdups from a keeper's burst or those of many hunters. The same 20 listings at `40.4 -3.7` take about 10 ms or less.

**What it did:** it worked for 21 s, and sent no update to Wellington. One check-in waited 13 s, and 17 of the 20 listings got no reply. With 100 hunters in Wellington, it took 2 s.

It also goes on for as long as the hunter likes. Of 150 such listings, 0.00002 degrees apart and no more than one a second, each took over a second. The broker was busy for the whole 3 minutes, and check-ins took about a second each.

Two other cases, where every subscriber also had a range of 1000 and an empty set:
- With a million marks over Britain and 4,000 hunters near `-54 178`, a single `LISTED` at the catalog's north-east corner kept the broker busy for 25 s. It got no reply, and the log had `task stopped: it used its 10000 ms of processor time`. The mark was saved.
- With 9,000 hunters in Paris, importing 20,000 British marks from north to south took 32 s, where a random order took 3.5 s.

### Gaps for the owner to decide
README.md or NOTES.md allows all but the last of these. Each was seen, and could hurt a user.
1. **A tie on the ground doesn't always go to the lower number,** as SPEC.md asks. With mark 2 at `51.5 1.87` and mark 3 at `51.5 1.89`, `AT 1 51.5 1.88` with `--nearest 1` gets mark 3. Rounding to centimeters gave the higher number in 24 of 40 such pairs.
2. **A range doesn't stop a distant mark from waking a phone,** which the last ticket complained of. With one mark, at `10 10`, `AT 1 51.5 -0.12 1000` gets an empty set. `CORRECTED 1 10.001 10` then sends it `SET 1 1 4586363`.
3. **Any hunter can remove any mark, or take any free number.** One `DESTROYED 1` took the mark from another's set, and only a keeper can undo that. After a hunter's `LISTED 9 0 0`, a keeper's real `LISTED 9` got `ERR taken`.
4. **A restart ends subscriptions silently.** A hunter who had been given a radius of 20000000 heard nothing of a mark that was listed at their feet after one. They only find out when they next send something.
5. **Once memory is full, mistakes can't be put right.** `RETRACTED` and `DESTROYED` got `ERR retry`, like listings. No report is ever dropped, and a hunter has no total, so only a higher limit is a lasting cure.
6. **A burst loses copies on a perfect network.** Of 300 quick corrections to a mark in their set, a hunter got 256 and `MISSED 44`.
7. **A retraction that overtakes its find is confirmed, and the find stands.** `RETRACTED 1 1` and then `RECOVERED 1` both got `OK`, and `LOOK 1` said `FOUND`.
8. **Many marks on one spot give a radius of 0, however far away they are.** With `--nearest 1` and just nine marks, all at `0 0`, London gets `SET 1 0 0`, so the phone has to check in at every step.
9. **METERS and RANGE go through the Earth.** `AT 1 -10 -170 13000000` gets a mark at `10.001 10`, which is 20,000 km away on the ground.
10. **Updates outlast the cookie.** They still went to an address 29 minutes after its only check-in, as rule 6 allows. So a hunter with a token can draw them to an address that they've left.
11. **After a crash, a journal that has been cut short still opens.** With half of data/state.1 gone, the broker started with 90 of its 200 confirmed marks, and only logged that 33 bytes were torn. After a clean stop, it refuses such a folder. This is the store library's way.
