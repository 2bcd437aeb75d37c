# Reviews

## 2027-01-09, at 61f0c7c
One bug, which is a slowdown. No wrong set, unsafe radius, wrong copy or lost report was seen, beyond the gaps below.

### What was tried
All of it was on the built program, over real sockets.
- **Sets:** 120 random runs against a separate model, with about 5,800 saved reports, late counts, ranges, shared spots, the poles, the date line and restarts. Each radius was walked to its edge in 24 directions.
- **Input:** odd numbers and spacing, the limits of each field, datagrams of 0 to 65,000 bytes, wrong tokens and cookies, odd files of hunters, and IPv6.
- **Time:** cookies and a subscription, by the real clock, for 30 minutes.
- **Data:** ten kills while busy, ten keepers racing for one edition, a second broker on one folder, a folder that's linked, replaced or removed, files that are cut short or damaged, a disk that refuses writes, and full memory.
- **Size:** a million marks, with up to 10,000 subscribers among them or far away.

### Bug: one hunter's reports can hold everyone up, though they touch nobody's set
**Input,** with `--nearest 5`:
1. Keepers list a million marks over Spain. Mark `i`, from 0 to 999999, is at latitude `37 + 0.006 * (i div 1000)` and longitude `-9 + 0.01 * (i mod 1000)`.
2. 1,000 hunters in Wellington each send `AT 1 -41.29 174.78 1000`, and acknowledge the empty set.
3. A hunter who isn't a keeper sends their 20 reports at once: `LISTED 2000000 37 0.99`, `LISTED 2000001 37.0001 0.99`, and so on northward.
4. Meanwhile, another hunter checks in again and again at `40 -4`.

**Right answer:** 20 prompt `OK`s, and prompt check-ins. The new marks are 12,719 km from hunters who asked for 1 km, so no set or radius changes. NOTES.md only warns of work for the sets that a report touches, and of holdups from a keeper's burst or those of many hunters. The same 20 listings at `40.4 -3.7` take about 10 ms or less.

**What it did:** it worked for 21 s, and sent no update to Wellington. One check-in waited 13 s, and 17 of the 20 listings got no reply. With 100 hunters in Wellington, it took 2 s.

It also goes on for as long as the hunter likes. Of 150 such listings, 0.00002 degrees apart and no more than one a second, each took over a second. The broker was busy for the whole 3 minutes, and check-ins took about a second each.

Two other cases, where every subscriber also had a range of 1000 and an empty set:
- With a million marks over Britain and 4,000 hunters near `-54 178`, a single `LISTED` at the catalog's north-east corner kept the broker busy for 25 s. It got no reply, and the log had `task stopped: it used its 10000 ms of processor time`. The mark was saved.
- With 9,000 hunters in Paris, importing 20,000 British marks from north to south took 32 s, where a random order took 3.5 s.

### Gaps for the owner to decide
README.md or NOTES.md allows all but the last of these. Each was seen, and could hurt a user.
1. **A tie on the ground doesn't always go to the lower number,** as SPEC.md asks. With mark 2 at `51.5 1.87` and mark 3 at `51.5 1.89`, `AT 1 51.5 1.88` with `--nearest 1` gets mark 3. Rounding to centimeters gave the higher number in 24 of 40 such pairs.
2. **A range doesn't stop a distant mark from waking a phone,** which the last ticket complained of. With one mark, at `10 10`, `AT 1 51.5 -0.12 1000` gets an empty set. `CORRECTED 1 10.001 10` then sends it `SET 1 1 4586363`.
3. **Any hunter can remove any mark, or take any free number.** One `DESTROYED 1` took the mark from another's set, and only a keeper can undo that. After a hunter's `LISTED 9 0 0`, a keeper's real `LISTED 9` got `ERR taken`.
4. **A restart ends subscriptions silently.** A hunter who had been given a radius of 20000000 heard nothing of a mark that was listed at their feet after one. They only find out when they next send something.
5. **Once memory is full, mistakes can't be put right.** `RETRACTED` and `DESTROYED` got `ERR retry`, like listings. No report is ever dropped, and a hunter has no total, so only a higher limit is a lasting cure.
6. **A burst loses copies on a perfect network.** Of 300 quick corrections to a mark in their set, a hunter got 256 and `MISSED 44`.
7. **A retraction that overtakes its find is confirmed, and the find stands.** `RETRACTED 1 1` and then `RECOVERED 1` both got `OK`, and `LOOK 1` said `FOUND`.
8. **Many marks on one spot give a radius of 0, however far away they are.** With `--nearest 1` and just nine marks, all at `0 0`, London gets `SET 1 0 0`, so the phone has to check in at every step.
9. **METERS and RANGE go through the Earth.** `AT 1 -10 -170 13000000` gets a mark at `10.001 10`, which is 20,000 km away on the ground.
10. **Updates outlast the cookie.** They still went to an address 29 minutes after its only check-in, as rule 6 allows. So a hunter with a token can draw them to an address that they've left.
11. **After a crash, a journal that has been cut short still opens.** With half of data/state.1 gone, the broker started with 90 of its 200 confirmed marks, and only logged that 33 bytes were torn. After a clean stop, it refuses such a folder. This is the store library's way.

## 2027-01-09, a second review, at f3b1b2d
Four bugs. The first three need memory to run short, and were seen with small limits or large crowds. No confirmed report was lost. The last review's findings weren't tried again.

### What was tried
All of it was on the built program, over real sockets, with `--nearest 5` unless it says otherwise.
- **Memory:** crowds that check in, fall behind and lapse once it's short, watched for 40 minutes by the real clock. Restarts of a full broker whose marks had been piled on a few spots, and then moved or destroyed, all worked. So did README.md's allowance of 100 KB for each hunter who falls behind.
- **Versions:** a folder of 326,667 reports, passed back and forth among this build and two older ones, after kills and clean stops. Signals during startup.
- **Disk:** syncs that take 6 s, and one that fails.
- **Hunters:** 300,000 subscribers, one hunter with 30,000 finds, the highest position number, and a keeper who checks in during an import.

Listening on every interface wasn't tried, since this review kept to the loopback address.

### Bug 1: the broker saves more than it can hold, and then can't start
**Input,** with `STET_MEMORY=24M`:
1. A keeper lists marks 0 to 19, with mark `i` at latitude `51.5 + 0.001 * i` and longitude 0.
2. 1,000 hunters each send `AT 1 51.5 0`, acknowledge it, and go quiet.
3. The keeper moves mark 0 a hundred times, one by one: `CORRECTED 0 51.5000001 0 0`, `CORRECTED 0 51.5000002 0 1`, and so on. The first 33 get `OK`, and the rest no reply.
4. The keeper imports a catalog, at about 400 listings a second and without waiting for each `OK`, until `ERR retry` comes. Mark `1000 + i` is at latitude `37 + 0.006 * (i div 1000)` and longitude `-9 + 0.01 * (i mod 1000)`.
5. Stop the broker with SIGTERM, and start it with the same limit.

**Right answer:** `ERR retry` while there's still room for what has been saved, and a broker that starts. That's rule 9, and README.md says that a full broker goes on working and can restart. Without steps 2 and 3, `ERR retry` comes after about 55,000 listings, and it does restart.

**What it did:** for 7 minutes it saved listings without answering them, about 168,000 in all. Every start then ended with code 101 and `Panic … "the shared state can't grow, because the process is near its memory limit"`. The folder didn't open with 44M either, but did with 48M. That happened in three runs of three, and in one with 40M. In one with 48M and 2,000 hunters, the import was answered and the restart worked.

It didn't recover without a restart either. After step 4, the crowd checked in and acknowledged all their copies, and a minute later reports still got no reply. `LOOK 100000` showed a mark standing at `37.594 -9`, but a check-in on that spot was given marks 1,695 km away.

### Bug 2: when a crowd's subscriptions run out on a full broker, it stops sending updates
**Input,** with `STET_MEMORY=32M`:
1. Keepers list marks until `ERR retry`, which is about 66,000. Mark `i` is at latitude `44 + 0.004 * (i div 1000)` and longitude `6 + 0.006 * (i mod 1000)`.
2. 8,000 hunters each send `AT 1 44 6`, within a second or two. Each gets a set, acknowledges it, and goes quiet.
3. After 31 minutes, another hunter checks in at `44.04 9`, and doesn't acknowledge the reply.

**Right answer:** the crowd's subscriptions end, and that hunter's update is sent again after 1 s, as NOTES.md says. README.md says that when memory is full, "everything else goes on working". Nobody here was behind with their copies.

**What it did:** the update was sent again at minute 29, but not at any try from minute 31 to minute 40, when the run ended. The log had `a sweep was stopped: "the work ran out of memory"` four times a second for all that time. The same happened with 24M and about 5,400 hunters, and with 100M and about 27,000. With 400M, a million marks and 10,000 hunters, which isn't full, it didn't.

### Bug 3: a full broker stops answering new hunters
**Input:** step 1 of bug 2, and then 10,000 hunters each send `AT 1 44 6` and acknowledge it.

**Right answer:** a set for each, by the same sentence of README.md, which only asks for more memory for hunters who fall behind. At the least, a refusal.

**What it did:** after 8,192 hunters, each new one's check-in got no reply, and the log had the panic from bug 1. New hunters still got none 10 minutes after the crowd's subscriptions should have ended. Failures began at about 4,600 hunters with 24M, and with `--nearest 10`, at 19,000 with 100M and 96,000 with 400M.

### Bug 4: a keeper who sends reports too fast can't check in
**Input:** a keeper sends 2,000 new listings a second. From the third second on, they also check in twice a second.

**Right answer:** half of the listings get `ERR busy`, and each check-in gets a set. README.md gives the keeper's rate and everyone else's, and then says that a report beyond it "doesn't hold back your check-ins and acknowledgments". At 1,000 listings a second, all 40 check-ins got a set.

**What it did:** all 40 check-ins got `ERR busy`. NOTES.md's limit of 1,000 requests a second allows that, so it may be README.md that's wrong.

### Gaps for the owner to decide
README.md or NOTES.md allows each of these. Each was seen, and could hurt a user.
1. **Quiet phones in one place can hold up reports everywhere for half an hour.** With 400M, a million marks and 10,000 quiet hunters on one spot, the 34th correction to a mark of their set got no reply. Nor did listings 240 km away, until the crowd's subscriptions ended. With 3,000 hunters, it was the 129th. README.md says that reports "may have to wait", but not that they get no `ERR retry`.
2. **While reports wait, sets and lookups disagree.** After step 3 of bug 1, `DESTROYED 19` got no reply, and `LOOK 19` said `DESTROYED`. A check-in at `51.519 0` was still given mark 19, with no warning.
3. **One wrong position number shuts a hunter out until a restart.** After `AT 9223372036854775807 1 1`, a lower number gets `STALE`, and a higher one `ERR syntax`.
4. **Delayed positions use up a hunter's check-ins.** After 25 old positions came at once, a new one got `ERR busy`. It has to be sent again a moment later.
