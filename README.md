# Nearest Unfound Survey Marks

A UDP broker for people who hunt survey marks. A hunter sends a position, and gets the nearest few marks that they haven't found, with a radius within which walking can't change that set. Reports that a mark was listed, recovered or destroyed are saved, and copied to everyone whose set they touch.

## Running it
Build it with `stet build`, which writes tmp/main. Each hunter needs a line in a file, with a name, a number and a random token of 16 to 400 bytes. The number is 0, or above 0 for a keeper, who looks after the catalog and may send reports fast enough to import one.

    echo 'ann 0 only-an-example-token' > tmp/hunters
    tmp/main --listen 127.0.0.1:9000 --hunters tmp/hunters --data tmp/data --nearest 2

`--nearest` is the size of a set, from 1 to 10 (5 by default), and `--data` is the folder for the reports (data by default). The file of hunters is read at startup. Nothing is encrypted, so anyone who can watch the traffic can see tokens and positions.

Every report stays in memory. Once they fill about half of the limit, which is `STET_MEMORY` or else the container's or the machine's, new ones of every kind get `ERR retry` and the log says why. Memory that's freed may let some more in later. Everything else goes on working. A limit of 400 MB is enough for a million marks. Allow up to 100 KB more for each hunter who falls behind with their copies, or reports may have to wait until they catch up.

To try it from bash:

    exec 3<> /dev/udp/127.0.0.1/9000
    ask() { printf 'only-an-example-token %s %s' "${cookie:--}" "$*" >&3; dd bs=1200 count=1 status=none <&3; }
    cookie=$(ask HELLO | cut -d ' ' -f 2)
    ask LISTED 1 51.5 -0.12
    ask LISTED 2 51.503 -0.12
    ask LISTED 3 51.51 -0.12
    ask AT 1 51.501 -0.12

After three lines of `OK`, that prints:

    SET 1 0 445
    MARK 1 51.5 -0.12 111
    MARK 2 51.503 -0.12 223

## The protocol
A request is one datagram of text, of up to 512 bytes: `TOKEN COOKIE COMMAND`. If the cookie isn't a good one for the sender's address, nothing is done, and the reply is `COOKIE` and one that is. So begin with `TOKEN - HELLO`, and send any request again that gets that reply, even an `ACK`.

A cookie is good for at least 5 minutes after the broker sends it, and for no more than 10, unless your address changes or the broker restarts. Its expiry doesn't end your subscription, stop its updates or drop its copies. But a restart does, and looks the same, so check in again whenever you get a new cookie.

| Command | Meaning | Reply |
|-|-|-|
| `AT POSITION LAT LON` | Checks in, and subscribes you for 30 minutes. Give each `AT` a higher POSITION number than the last, even a retry. | An update, or `STALE N` if the broker already has position N, which is at least as new |
| `ACK POSITION REVISION` | Acknowledges an update. | None |
| `LISTED MARK LAT LON` | There's a new mark. | `OK LISTED MARK` |
| `RECOVERED MARK` | You found the mark, so it leaves your set for good. | `OK RECOVERED MARK` |
| `DESTROYED MARK` | The mark leaves everyone's set for good. | `OK DESTROYED MARK` |

Places are WGS 84 degrees, with up to 7 decimals. A mark's number is from 0 to 4294967295. `OK` means that the report is on disk. Send a report again until it's answered, since a repeat does no harm. A repeat gets `OK` too, unless it lists a mark that has been destroyed since, which gets `ERR gone`.

A refused report gets a reply such as `ERR taken LISTED 7`. The reason is `taken` (that number is at another place), `unknown` (no such mark), `gone` (it's been destroyed) or `retry` (it may not have been saved, so send it again later). Any request may get `ERR token`, `ERR syntax` or `ERR busy`.

A keeper may send 1,000 reports a second. Anyone else may send 20 at once, and then one a second, counting repeats and refused reports. A report beyond that gets `ERR busy`, isn't saved and doesn't count, so send it again later. It doesn't hold back your check-ins and acknowledgments, or anyone else's reports.

An update is one datagram, and always has the whole set:

    SET POSITION REVISION RADIUS
    MARK NUMBER LAT LON METERS     for each mark, nearest first
    MISSED COUNT                   only if copies have been dropped
    REPORT NUMBER DESTROYED MARK   for up to 8 copies, each as its command was written

- RADIUS is in meters on the ground, around the position that the update names. Check in when you're further than that from it. It's 20000000 if there's no other mark for you to find. It's always safe, but may not be the widest that is. It's 0 if less than a meter might change the set, or if the last mark shares its spot with eight more.
- The broker sends a new revision when a report touches your set or narrows your radius, and repeats it until you acknowledge it. Acknowledge every update, and show the one with the highest POSITION, and then REVISION.
- A copy comes in each update until one of them is acknowledged. Their numbers only go up, so skip those that you've seen.
- Behind a NAT, an update only gets through while the NAT remembers you. Its copies come with your next check-in, if you're still subscribed.

## What's proved, and what isn't
Distance is the straight line between two places at sea level, each rounded to a grid of centimeters. The proofs are about points on that grid, and about one run of the broker. They take Stet's libraries, such as its store, at their word. The rules are numbered as in NOTES.md.

| Rule | Proved | Only tested |
|-|-|-|
| 1. Exact sets | After any check-ins and reports, each subscriber's set is exactly the nearest marks that are listed, not destroyed and not found by them, in order, with ties going to the lower number. | Turning degrees into points. That each saved report reaches the broker once and in order, even after a restart or if its request was stopped. |
| 2. Safe radii | After any check-ins and reports, a check-in from anywhere within a subscriber's radius would give the same marks. A changed set or radius makes a new update due at once. | That a walk on the ground is no shorter than the line on the grid, over the poles and the date line too. That a radius is at least about half the gap to the next mark, since the proof would allow 0. |
| 3. Delayed positions | A position is refused as stale just when its number is no higher than one that has been accepted from that hunter, and then the broker changes nothing. A subscription is always at the newest position. | Refusing a position that was delayed across a restart, and that it can't change where updates go. |
| 4. Copies | A report is queued for just the subscribers whose sets it touches. While they're subscribed, a copy leaves the queue only if it's counted in `MISSED`, or by an acknowledgment, which never settles a copy that its update lacked. An update has the oldest 8, and falls due again within 64 s until it's acknowledged. | That due updates are sent, on time and to the right address. That they're still sent when a backlog fills the memory. That copies stay in order. |
| 5. Saved reports | An accepted report is in the journal, a repeat adds nothing, and no entry is ever changed or removed. A confirmation is only written after the store's change has succeeded. | Keeping reports through crashes, power cuts and disk faults. Which reports are refused, and which repeats get `OK`. That the broker goes on working, and can restart, when its memory is full. |
| 6. Tokens and addresses | A check-in, acknowledgment or report is only handed on in the name that its token belongs to, and only with a whole cookie for its sender's address and port, from a period that began in the last 10 minutes. A cookie is good for at least 5 minutes. Any other request gets at most one reply, which is no larger than it was. | That `hub` then uses that name and address, that the cookie's key is new at each start, that the gate is given the right time, that an old cookie differs from the good ones, and the rate limits. |
| 7. Confirmed listings | A listing is only confirmed if the journal then has it, at that place, and has no destruction of that mark. | Whether the refusal is `gone` or `taken`. |
| 8. Half-hour subscriptions | Every accepted check-in sets its subscription to end 30 minutes later, and nothing else moves that time. A sweep ends just the subscriptions whose time is up. | That sweeps take place, and that the broker is given the right time. |
| 9. Full memory | Nothing new is saved, of any kind or from anyone, unless the runtime said that there was room when that report was taken up. | That the room is enough, and that the reply is `ERR retry`. |

The limit of rule 6 is a cookie's window, since a cookie only shows that its holder was at that address in the last 10 minutes. So for that long, a hunter with a token can still subscribe an address that they've left, and its updates can go on for the subscription's 30 minutes, which makes 40 in all.

It's also proved that one hunter's check-in makes no difference to the broker's answer to another's, and that only a keeper's report can get past the check of its sender's rate. Who's a keeper, and what that check allows, is only tested. That copies don't show who made a report, and that positions and tokens stay out of the journal and the log, is only tested. Nothing checks what a reply's timing shows. The text of datagrams is only tested, apart from the sizes in rule 6.

Two things are checked at run time:
- The store refuses a change that saves a listing, a find or a destruction twice.
- The broker checks that each listing's number is new, and panics rather than take it in if it isn't. That's how the proofs know that no two of its marks have one number, and that a destroyed one never comes back.

The tests compare the broker with a plain model, over a network that loses, repeats and reorders, and through restarts. They do that around the poles and the date line, with marks from 2 m to 3,000 km apart, and walk each radius to its edge.

The scripts in test/ run the built program: memory.py and backlog.py fill its memory, search.py times it among destroyed marks and marks that share a spot, and load.py gives it a large catalog and a crowd. With a million marks and 10,000 hunters, it used up to 235 MB and restarted in about 2.5 s. A check-in took 40 µs among the marks, and 3 to 10 ms from the far side of the Earth.

## The code
In src/, `server` receives datagrams, `protocol` reads and writes them, and `gate` admits their senders. `journal` saves the reports, and `hub` feeds them to the `broker`, which holds a `catalog` of marks and a `subscription` for each hunter. `view` works out a set and its radius, from the tree in `atlas` and the geometry in `space`. Lemmas are in src/proofs/. The tests' plain model is in model.tests, and their walks on the ground are in ground.tests.
