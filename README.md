# Nearest Unfound Survey Marks

This is a UDP broker for people who hunt survey marks. A hunter sends a position, and gets a *set* of the nearest few marks that they haven't found. It comes with a *radius* within which walking can't change that set, so their phone can stay quiet. Hunters also *report* that a mark was listed, recovered or destroyed. The broker saves each report, and sends a *copy* to everyone whose set it touches.

## Try it
Build the broker, give it a file with one hunter, and start it:

    stet build
    echo 'ann 0 only-an-example-token' > tmp/hunters
    tmp/main --listen 127.0.0.1:9000 --hunters tmp/hunters --data tmp/data --nearest 2

It warns that the folder is new and has no backup, and then prints `listening on`. In another terminal, use bash to list three marks and check in near them:

    exec 3<> /dev/udp/127.0.0.1/9000
    ask() { printf 'only-an-example-token %s %s' "${cookie:--}" "$*" >&3; dd bs=1200 count=1 status=none <&3; }
    cookie=$(ask HELLO | cut -d ' ' -f 2)
    ask LISTED 1 51.5 -0.12
    ask LISTED 2 51.503 -0.12
    ask LISTED 3 51.51 -0.12
    ask AT 1 51.501 -0.12

That prints:

    OK LISTED 1
    OK LISTED 2
    OK LISTED 3
    SET 1 0 445
    MARK 1 51.5 -0.12 111
    MARK 2 51.503 -0.12 223

So ann's nearest marks are 111 m and 223 m away, and she can walk 445 m before she has to check in again.

## Settings
- `--listen` is the address that hunters send to. Nothing is encrypted, so anyone who can watch the traffic can see tokens and positions.
- `--hunters` is a file that's read at startup. Each line has a name, a number and a random token of 16 to 400 bytes. The number is 0, or above 0 for a *keeper*, who looks after the catalog of marks.
- `--data` is the folder for the *journal* of saved reports, and is `data` by default.
- `--nearest` is the size of a set, from 1 to 10, and is 5 by default.

The exit code is 2 for a bad setting, 3 if another broker has the folder, 4 if the folder is damaged, and 1 for any other failure.

## The protocol
A request is one datagram of text, of up to 512 bytes: `TOKEN COOKIE COMMAND`. If the cookie isn't a good one for the sender's address, nothing is done, and the reply is `COOKIE` and one that is. So begin with `TOKEN - HELLO`, and send any request again that gets that reply, even an `ACK`.

A cookie is good for 5 to 10 minutes, unless your address changes or the broker restarts. Its expiry doesn't end your subscription. But a restart does, and looks the same, so check in again whenever you get a new cookie.

| Command | Meaning | Reply |
|-|-|-|
| `AT POSITION LAT LON [RANGE]` | Checks in, and subscribes you for 30 minutes. Give each `AT` a higher POSITION number than the last, even a retry. | An update, or `STALE N` if the broker already has position N, which is at least as new |
| `ACK POSITION REVISION` | Acknowledges an update. | None |
| `LISTED MARK LAT LON` | There's a new mark. | `OK LISTED MARK` |
| `RECOVERED MARK [TALLY]` | You found the mark, so it leaves your set. | `OK RECOVERED MARK [TALLY]` |
| `RETRACTED MARK [TALLY]` | You take back your own find, so the mark can be in your set again. A destroyed mark stays destroyed. | `OK RETRACTED MARK [TALLY]` |
| `DESTROYED MARK [EDITION]` | The mark leaves everyone's set. | `OK DESTROYED MARK [EDITION]` |
| `CORRECTED MARK LAT LON [EDITION]` | A keeper moves the mark, brings it back or both. Whoever had found it has still found it. | `OK CORRECTED MARK [EDITION]` |
| `LOOK MARK` | Looks a mark up, without subscribing you. | `INFO MARK LAT LON STATE EDITION FIND TALLY`, or `ERR unknown LOOK MARK` |

Places are WGS 84 degrees, with up to 7 decimals. Marks, editions and tallies are numbered from 0 to 4294967295, and positions from 0 to 9223372036854775807. In `INFO`, STATE is `STANDING` or `DESTROYED`, and FIND is `FOUND` or `UNFOUND`. FIND and TALLY are your own, and the answer takes in every report that was confirmed before you asked.

RANGE is how far you're willing to go, in whole meters from 1 to 20000000. Until your next accepted check-in, your set only has marks whose METERS is no more than that, so it may be short or empty. You can still report on any mark, or look it up.

Any request may get `ERR token`, `ERR syntax` or `ERR busy`. A report or a check-in may get `ERR retry`. After `ERR busy` or `ERR retry`, send it again later.

### Reports
Send a report again, unchanged, until it's answered, since a repeat does no harm. A refusal names its report, as in `ERR changed DESTROYED 3 1`. One that gets `ERR retry` may or may not have been saved.

A listing of a number that's in use gets `ERR taken` if the mark is now at another place, `ERR gone` if it's destroyed, and otherwise `OK`.

Datagrams come late or twice, so each other report has a count, which says what its sender knew. A mark's *edition* is how many times it has been destroyed or corrected, and your *tally* for it is how many times you've recovered or retracted it. A count of 0 may be left out, and is left out of replies. Such a report gets the first of these that applies:

1. `ERR keeper`, for a correction from someone who isn't one.
2. `ERR unknown`, if there's no such mark.
3. `OK`, if what it says is already so, and its count is no higher than the present one. Nothing is saved or copied.
4. `ERR gone`, for a find of a destroyed mark.
5. `ERR changed`, if its count isn't the present one. `LOOK` gives that.
6. `OK`, once it's on disk. The count is then one higher.

### Updates
An update is one datagram, and always has the whole set:

    SET POSITION REVISION RADIUS
    MARK NUMBER LAT LON METERS     for each mark, nearest first
    MISSED COUNT                   only if copies have been dropped
    REPORT NUMBER DESTROYED MARK   for up to 8 copies, each as its command was written, less any count

- RADIUS is in meters on the ground, around the position that the update names. Check in when you're further than that from it. It's always safe, but may not be the widest that is. It's 0 if less than a meter might change the set. With no range, it's 20000000 if there's no other mark for you to find.
- The broker sends a new revision when a report touches your set or narrows your radius, and repeats it until you acknowledge it. Acknowledge every update, and show the one with the highest POSITION, and then REVISION.
- A copy comes in each update until one of them is acknowledged. Their numbers only go up, so skip those that you've seen.
- Behind a NAT, an update only gets through while the NAT remembers you. Its copies come with your next check-in, if you're still subscribed.

## Limits
Each hunter has three rates, and gets `ERR busy` beyond them:

| What's counted | At once | Then, each second |
|-|-|-|
| Requests of any kind | 1,000 | 1,000 |
| Check-ins | 20 | 5 |
| Reports, even repeated or refused ones, except a keeper's | 20 | 1 |

The memory limit is `STET_MEMORY`, or else the container's or the machine's. A limit of 400 MB is enough for a million marks and 10,000 hunters. When memory runs short, the broker goes on working, and gives way like this:
- **Reports** all stay in memory. Once they fill about half of the limit, new ones get `ERR retry`, and the log says why.
- **Subscribers** take about 1 KB each. However many reports there are, the broker takes one for each 8 KB of the limit, unless 73% of it is in use first. It takes more while they leave room for reports. After that, a new subscriber's check-in gets `ERR retry`.
- **Copies** wait until they're acknowledged, up to 256 for each hunter. Beyond that, or sooner if memory is short, the oldest are dropped.

With a million marks and 10,000 hunters, the broker used up to 235 MB, and restarted in about 2.5 s. A check-in took 40 µs among the marks, and 3 to 10 ms from the far side of the Earth. Once every mark had been moved, a restart took three times as long.

## What's proved, and what's only tested
The proofs cover one run of the broker, say nothing of its speed, and take Stet's libraries at their word. Their distances are straight lines through the Earth, between places at sea level that are rounded to a grid of centimeters.

Every rule rests on these steps, which are only tested:
- Reading a command from its datagram, and handing on the right position, range or report.
- Bringing each saved report to the hunters' sets once and in order, even after a restart.
- Giving the proved code the right time, and turning its answer into the right text.

The rules are numbered as in NOTES.md. Subscribers are told of a report one by one. Until you're told, rules 1 and 2 are proved of the marks as they were just before it.

| Rule | Proved | Only tested |
|-|-|-|
| 1. Exact sets | Your set is exactly the nearest standing marks that you haven't found, within any range that you gave. They're at their present places, nearest first, and a tie on the grid goes to the lower number. | How closely the grid's order agrees with the ground's. That a `MARK` line shows the meters that were compared with the range. |
| 2. Safe radii | A check-in from anywhere within your radius, with the same range, would give the same marks, perhaps in another order. If a report changes your set or narrows your radius, an update is due at once. | That a walk on the ground is no shorter than the line on the grid. That a radius is usefully wide, since the proof would allow 0. |
| 3. Delayed positions | A position is stale just when its number is no higher than one that was accepted from you, and then it changes nothing. A subscription is always at the newest position. | Refusing one that was delayed across a restart, and that it can't change where updates go. |
| 4. Copies | A report is queued for just the subscribers whose sets it touches. While you're subscribed, a copy waits until you acknowledge an update that had it, or it's counted in `MISSED`, supposing that you only acknowledge updates that were sent. Only the oldest are dropped. An update has the oldest 8, and falls due again within 64 s until it's acknowledged. | That due updates are sent, on time and to the right address. That copies stay in order, and are only dropped early when memory is short. |
| 5. Saved reports | An accepted report is in the journal, unless it was already so, and is only confirmed once the store says that the journal is saved. No saved report is changed or removed, and a repeat adds nothing. A report with a count only changes the journal if that count is the present one, which is then one higher. | Keeping reports and their counts through restarts, power cuts and disk faults, and in old folders. Which new reports are refused, and why. |
| 6. Tokens and addresses | A command is only handed on in the name that its token belongs to, and only with a cookie for its sender's address and port, from a period that began in the last 10 minutes. A cookie is good for at least 5 minutes. Any other request gets at most one reply, which is no larger than it was. | That the rest of the program keeps to that name and address, that the cookies' key is new at each start, and that an old cookie differs from the good ones. |
| 7. True confirmations | A report is only confirmed if the journal then says the same, and never if its count is too high. The journal refuses no other that's already so. A lookup shows the journal's edition, state and, for a standing mark, place, with your own find and tally. It saves nothing and subscribes nobody. | Whether a listing's refusal is `gone` or `taken`. That a lookup takes in every confirmed report, and its place for a destroyed mark. |
| 8. Half-hour subscriptions | Every accepted check-in sets its subscription to end 30 minutes later, and nothing else moves that time. A sweep finds just those whose time is up, ends each of them before it returns, and can end no other. | That sweeps take place, on the broker that hunters share, and finish even when memory is full. |
| 9. Full memory | No new report is saved unless the runtime said that there was room when it was taken up. | That the broker then goes on working and can restart, that copies give way to reports, and that the reply is `ERR retry`. |
| 10. Who changes what | A correction is only taken if its token was judged to be a keeper's, and nothing else moves a mark or brings it back. Only your own recovery or retraction changes whether you've found a mark. | Who's a keeper. |
| 11. Sets that are up to date | No check-in is handled until the code that brings saved reports to the broker has run for it. | That it brings every one that has been confirmed or looked up. |
| 12. Room for subscribers | A check-in is only handed on if there was room for it, and only one that would begin a subscription needs any. | How much room there is, that the others are then served, and that the reply is `ERR retry`. |

The proofs of rules 7 and 9 suppose that every report in the journal is about a listed mark, and that no two reached the same edition or tally. That's proved of a new journal and of every change, but isn't checked when a folder is opened.

Three more things are proved:
- One hunter's check-in makes no difference to the answer to another's, leaving aside memory and timing. That copies don't show who made a report, and that positions, ranges and tokens are never saved or logged, is only tested.
- No change to the broker edits more than one subscription, so none has to copy a crowd's.
- Every report is checked against its sender's rate, unless they're a keeper. What the rates allow is only tested.

Three things are checked at run time:
- The broker takes no check-in, and no further report, while it's still telling subscribers of one.
- The store won't save a listing twice, or any other report twice with one count.
- The broker panics rather than take in a listing whose number is in use. That's how the proofs know that no two marks have one number.

## The code and its tests
In src/, `server` answers datagrams, `protocol` reads and writes them, `gate` admits their senders and `allowance` limits their rates. `journal` judges and saves the reports, and answers lookups. `hub` feeds the reports to the `broker`, which holds a `catalog` of marks and the `subscribers`, each with a `subscription`. `room` shares out the memory. `view` works out a set and its radius, from the tree in `atlas` and the geometry in `space`. Lemmas are in src/proofs/.

To check a change, run `stet prove --thorough`, and then `stet test --thorough --scripts`.
- The tests in src/scenes/ run the whole program on a simulated network, disk and clock. game.tests there, and src/broker.tests, compare it with the plain model in src/model.tests.
- The scripts in test/ check the built program's memory and speed. Each says at its top what it checks, and harness.py has the helpers that they share.
- The scripts in slow/ take up to 31 minutes, so that command leaves them out. Run each in an empty folder, with the built program's path in `PROGRAM` and a free port in `PORT`.
