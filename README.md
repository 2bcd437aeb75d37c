# Nearest Unfound Survey Marks

A UDP broker for people who hunt survey marks. A hunter sends a position, and gets the nearest few marks that they haven't found, with a radius within which walking can't change that set. They may give a range, which leaves out the marks that are further away. Reports that a mark was listed, recovered, destroyed or corrected, or that a find was retracted, are saved, and copied to everyone whose set they touch.

## Running it
Build it with `stet build`, which writes tmp/main. Each hunter needs a line in a file, with a name, a number and a random token of 16 to 400 bytes. The number is 0, or above 0 for a keeper, who looks after the catalog. They may correct marks, and send reports fast enough to import a catalog.

    echo 'ann 0 only-an-example-token' > tmp/hunters
    tmp/main --listen 127.0.0.1:9000 --hunters tmp/hunters --data tmp/data --nearest 2

`--nearest` is the size of a set, from 1 to 10 (5 by default), and `--data` is the folder for the reports (data by default). A folder from before there were corrections still opens, but the older program refuses one that has a correction or a retraction. After a crash, a journal that has been cut short opens with the reports that are left. The file of hunters is read at startup. Nothing is encrypted, so anyone who can watch the traffic can see tokens and positions.

Every report stays in memory. Once they fill about half of the limit, which is `STET_MEMORY` or else the container's or the machine's, new ones of every kind get `ERR retry` and the log says why. Memory that's freed may let some more in later. Everything else goes on working, and the folder opens again with the same limit. A limit of 400 MB is enough for a million marks and 10,000 hunters.

A subscriber takes about 1 KB. Even when it's too full for reports, the broker takes one for each 8 KB of the limit, which is 4,096 with 32 MB, unless 73% of the limit is in use first. That can come at about one for each 10 KB, mostly after a restart, or sooner with long names. It takes more than that while they leave room for reports, with 1.2 KB each to spare. Beyond the limit, a new subscriber's check-in gets `ERR retry`, and those who are subscribed are served as ever.

Hunters who go quiet lose their copies rather than hold anyone up. Up to 256 wait for each, but beyond one each, at about 128 bytes a copy, they may only fill 1/128 of the limit and a third of the room that's left for reports. When they would need more, every backlog is cut to its newest 128, or 64, and so on, until they fit. A hunter's newest copy is always kept, and those that are dropped are counted in `MISSED`.

To try it from bash:

    exec 3<> /dev/udp/127.0.0.1/9000
    ask() { printf 'only-an-example-token %s %s' "${cookie:--}" "$*" >&3; dd bs=1200 count=1 status=none <&3; }
    cookie=$(ask HELLO | cut -d ' ' -f 2)
    ask LISTED 1 51.5 -0.12
    ask LISTED 2 51.503 -0.12
    ask LISTED 3 51.51 -0.12
    ask AT 1 51.501 -0.12

After three lines of `OK`, that prints:

    SET 1 0 445
    MARK 1 51.5 -0.12 111
    MARK 2 51.503 -0.12 223

## The protocol
A request is one datagram of text, of up to 512 bytes: `TOKEN COOKIE COMMAND`. If the cookie isn't a good one for the sender's address, nothing is done, and the reply is `COOKIE` and one that is. So begin with `TOKEN - HELLO`, and send any request again that gets that reply, even an `ACK`.

A cookie is good for at least 5 minutes after the broker sends it, and for no more than 10, unless your address changes or the broker restarts. Its expiry doesn't end your subscription, stop its updates or drop its copies. But a restart does, and looks the same, so check in again whenever you get a new cookie.

| Command | Meaning | Reply |
|-|-|-|
| `AT POSITION LAT LON [RANGE]` | Checks in, and subscribes you for 30 minutes. Give each `AT` a higher POSITION number than the last, even a retry. | An update, or `STALE N` if the broker already has position N, which is at least as new, or `ERR retry` if there's no room for another subscriber. That doesn't subscribe you or use up the number, so send it again later |
| `ACK POSITION REVISION` | Acknowledges an update. | None |
| `LISTED MARK LAT LON` | There's a new mark. | `OK LISTED MARK` |
| `RECOVERED MARK [TALLY]` | You found the mark, so it leaves your set. | `OK RECOVERED MARK [TALLY]` |
| `RETRACTED MARK [TALLY]` | Takes back your own find, so the mark can be in your set again. A destroyed mark stays destroyed. | `OK RETRACTED MARK [TALLY]` |
| `DESTROYED MARK [EDITION]` | The mark leaves everyone's set. | `OK DESTROYED MARK [EDITION]` |
| `CORRECTED MARK LAT LON [EDITION]` | The mark is standing at that place. It's moved, brought back or both, and whoever had found it has still found it. Only a keeper may send this. | `OK CORRECTED MARK [EDITION]` |
| `LOOK MARK` | Looks a mark up. It saves nothing, and doesn't subscribe you. | `INFO MARK LAT LON STATE EDITION FIND TALLY`, or `ERR unknown LOOK MARK` |

Places are WGS 84 degrees, with up to 7 decimals. A mark's number is from 0 to 4294967295. In `INFO`, STATE is `STANDING` or `DESTROYED`, and FIND is `FOUND` or `UNFOUND`. FIND and TALLY are your own, and the answer takes in every report that was confirmed before you asked.

RANGE is how far you're willing to go, in whole meters from 1 to 20000000. Your set then only has marks whose METERS is no more than that, so it may be short or empty, and your copies follow that set. A range lasts until your next accepted check-in, which may give another or none. It doesn't limit which marks you may report on or look up.

Datagrams come late or twice, so a report says what its sender knew. A mark's *edition* is how many times it has been destroyed or corrected, and your *tally* for it is how many times you've recovered or retracted it. That count is from 0 to 4294967295, and is 0 if it's left out. A reply ends with its report's count, unless that's 0. The four reports that have one get the first of these that applies:

1. `ERR keeper`, for a correction from someone who isn't one.
2. `ERR unknown`, if there's no such mark.
3. `OK`, if what it says is already so, and its count is no higher than the present one. Nothing is saved or copied.
4. `ERR gone`, for a find of a destroyed mark.
5. `ERR changed`, if its count isn't the present one. `LOOK` gives that.
6. `OK`, once it's on disk. The count is then one higher.

A listing of a number that's in use gets `ERR taken` if the mark is now at another place, `ERR gone` if it's destroyed, and otherwise `OK`. So importing an old catalog again never moves a mark back.

A refusal names its report, as in `ERR taken LISTED 7` or `ERR changed DESTROYED 3 1`. `ERR retry` means that it may not have been saved, so send it again later. Send a report again, with the same count, until it's answered, since a repeat does no harm. Any request may get `ERR token`, `ERR syntax` or `ERR busy`.

A keeper may send 1,000 requests a second, which covers their check-ins and acknowledgments as well as their reports. So a keeper who reports faster than that may get `ERR busy` for those too. Anyone else may send 20 reports at once, and then one a second, counting repeats and refused reports. A report beyond that gets `ERR busy`, isn't saved and doesn't count, so send it again later. It doesn't hold back your check-ins and acknowledgments, or anyone else's reports.

An update is one datagram, and always has the whole set:

    SET POSITION REVISION RADIUS
    MARK NUMBER LAT LON METERS     for each mark, nearest first
    MISSED COUNT                   only if copies have been dropped
    REPORT NUMBER DESTROYED MARK   for up to 8 copies, each as its command was written, less any count

- RADIUS is in meters on the ground, around the position that the update names. Check in when you're further than that from it. With no range, it's 20000000 if there's no other mark for you to find. With one, it also ends before a mark could leave or join your set by crossing the range. It's always safe, but may not be the widest that is. It's 0 if less than a meter might change the set, and may be if the last mark shares its spot with eight more.
- The broker sends a new revision when a report touches your set or narrows your radius, and repeats it until you acknowledge it. Acknowledge every update, and show the one with the highest POSITION, and then REVISION.
- A copy comes in each update until one of them is acknowledged. Their numbers only go up, so skip those that you've seen.
- Behind a NAT, an update only gets through while the NAT remembers you. Its copies come with your next check-in, if you're still subscribed.

## What's proved, and what isn't
Distance is the straight line through the Earth between two places at sea level, each rounded to a grid of centimeters. The proofs are about points on that grid, so two marks that are equally far away on the ground may not tie, and the higher number may then come first. The proofs cover one run of the broker, say nothing of its speed, and take Stet's libraries, such as its store, at their word.

The rules all rest on these steps, which are only tested:
- Reading a command from its datagram, turning degrees into points, and handing on the right position, range or report.
- Bringing each report from the journal, where it's saved, to the hunters' sets once and in order, even after a restart or if its request was stopped.
- Giving the proved code the right time.
- Turning its answer into the right reply or update, with the right text.

The rules are numbered as in NOTES.md. Subscribers are told of a report one by one, and "after any check-ins and reports" means once that's done. Until you're told, your set and radius are proved right for just before that report.

| Rule | Proved | Only tested |
|-|-|-|
| 1. Exact sets | After any check-ins and reports, your set is exactly the nearest standing marks that you haven't found, within your range if you gave one. They're at their present places, nearest first, and a tie on the grid goes to the lower number. | How closely the grid's order agrees with the order on the ground. That a `MARK` line shows the meters that were compared with the range. |
| 2. Safe radii | After any check-ins and reports, a check-in from anywhere within your radius, with the same range, would give the same marks, though perhaps in another order. If a report changes your set or narrows your radius, an update is due at once. | That a walk on the ground is no shorter than the line on the grid, over the poles and the date line too. That a radius is at least about half the gap to the next mark, or the gap to the range's edge if that's less, since the proof would allow 0. |
| 3. Delayed positions | A position is refused as stale just when its number is no higher than one that has been accepted from that hunter, and then the broker changes nothing. A subscription is always at the newest position. | Refusing a position that was delayed across a restart, and that it can't change where updates go. |
| 4. Copies | A report is queued for just the subscribers whose sets it touches. While you're subscribed, a copy waits until you acknowledge an update that had it, or it's counted in `MISSED`, even if it's dropped for lack of memory. Only the oldest are dropped. That supposes that you only acknowledge updates that were sent. An update has the oldest 8, and falls due again within 64 s until it's acknowledged. | That due updates are sent, on time and to the right address. That copies stay in order, and are only dropped early when memory is short. |
| 5. Saved reports | An accepted report is in the journal, unless what it says was already so. A repeat adds nothing, and no saved report is ever changed or removed. The code that saves a report only confirms it once the store says that it's saved. A report with a count only changes the journal if that count is the present one, which is then one higher. | Keeping reports through crashes, power cuts and disk faults. Which new reports are refused, and with what reason. That the broker goes on working, and can restart, when its memory is full. That the counts outlast a restart, and that an old folder's reports count toward them. |
| 6. Tokens and addresses | A check-in, acknowledgment, report or lookup is only handed on in the name that its token belongs to, and only with a whole cookie for its sender's address and port, from a period that began in the last 10 minutes. A cookie is good for at least 5 minutes. Any other request gets at most one reply, which is no larger than it was. | That the rest of the program keeps to that name and address, that the cookies' key is new at each start, that an old cookie differs from the good ones, and the rate limits. |
| 7. True confirmations | A report is only confirmed if the journal then says the same, which for a listing is that the mark is standing at that place, and never if its count is higher than the present one. The journal refuses no other that's already so. A lookup shows the journal's edition, state and, for a standing mark, place, with the asker's own find and tally. It saves nothing and subscribes nobody. | Whether a listing's refusal is `gone` or `taken`. That a lookup takes in every confirmed report, and its place for a destroyed mark. |
| 8. Half-hour subscriptions | Every accepted check-in sets its subscription to end 30 minutes later, and nothing else moves that time. A sweep that finishes has ended every subscription whose time was up, and no other. | That sweeps take place, and finish even when memory is full. |
| 9. Full memory | Nothing new is saved, of any kind or from anyone, unless the runtime said that there was room when that report was taken up. | That the room is enough to start again with, that copies give way to reports, and that the reply is `ERR retry`. |
| 10. Who changes what | A correction is only taken if its token was judged to be a keeper's, and nothing else moves a mark or brings it back. Only a hunter's own recovery or retraction changes whether they've found a mark, even while it's destroyed. | Who's a keeper. |
| 11. Sets that are up to date | No check-in is handled until the code that brings saved reports to the broker has run for it. | That it brings every one that has been confirmed or looked up. |
| 12. Room for subscribers | A check-in is only handed on if there was room for it, and only one that would begin a subscription needs any. | How much room there is, that the others are then served, and that the reply is `ERR retry`. |

The proofs of rules 7 and 9 suppose that every report in the journal is about a listed mark, and that no two reached the same edition or tally. That's proved of a new journal, and to be kept by every change, but isn't checked when a folder is opened.

The limit of rule 6 is a cookie's window, since a cookie only shows that its holder was at that address in the last 10 minutes. So for that long, a hunter with a token can still subscribe an address that they've left, and its updates can go on for the subscription's 30 minutes, which makes 40 in all.

It's also proved that one hunter's check-in, with any range, makes no difference to the broker's answer to another's. That leaves out memory, since a new subscriber can take the last of the room, or cause copies to be dropped. It's proved that no change to the broker edits more than one subscription, so that none has to copy a crowd's. And it's proved that every report is checked against its sender's rate of reports, unless they're a keeper. What that check allows is only tested. That copies don't show who made a report, and that positions, ranges and tokens stay out of the journal and the log, is only tested. Nothing checks what a reply's timing shows.

Three things are checked at run time:
- The broker takes no check-in, and no further report, while it's still telling subscribers of one.
- The store refuses a change that saves a listing twice, or any other report twice with one count.
- The broker checks that each listing's number is new, and panics rather than take it in if it isn't. That's how the proofs know that no two of its marks have one number, and that a listing never brings a destroyed one back.

The tests compare the broker with a plain model, over a network that loses, repeats and reorders, and through restarts. They do that around the poles and the date line, with marks from 2 m to 3,000 km apart, with ranges and without, and walk each radius to its edge. They also count the steps of a search among destroyed marks and marks that share a spot, and of a report that touches nobody's set.

The scripts in test/ run the built program: too_many_reports.py fills its memory with reports, backlog.py and quiet.py with copies, and too_many_subscribers.py with subscribers. history.py times it while marks are changed again and again, ranges.py times it with ranges, distant.py with a crowd on the far side of the Earth, and load.py gives it a large catalog and a crowd. With a million marks and 10,000 hunters, it used up to 235 MB and restarted in about 2.5 s. A check-in took 40 µs among the marks, and 3 to 10 ms from the far side of the Earth. A range made it no slower. Moving every mark left check-ins as fast, but a restart goes through each move again, and took three times as long.

The gate doesn't run those in slow/, which can take over a minute each: memory_limits.py fills the memory under several limits, hard_catalogs.py times searches among destroyed marks and marks that share a spot, full_size.py runs the crowds at their full sizes, and lapse.py waits 31 minutes for a crowd's subscriptions to end. Run each in an empty folder, with the built program's path in `PROGRAM` and a free port in `PORT`.

## The code
In src/, `server` receives datagrams, `protocol` reads and writes them, and `gate` admits their senders. `journal` judges and saves the reports, and answers lookups. `hub` feeds the reports to the `broker`, which holds a `catalog` of marks and a `subscription` for each hunter. `room` shares out the memory. `view` works out a set and its radius, from the tree in `atlas` and the geometry in `space`. Lemmas, and the terms of the journal's claims, are in src/proofs/. The tests' plain model is in model.tests, and their walks on the ground are in ground.tests.
