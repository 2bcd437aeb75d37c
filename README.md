# Nearest Unfound Survey Marks

A UDP broker for people who hunt survey marks. A hunter sends a position, and gets the nearest few marks that they haven't found, with a radius within which walking can't change that set. Reports that a mark was listed, recovered or destroyed are saved, and copied to everyone whose set they touch.

## Running it
Build it with `stet build`, which writes tmp/main. Each hunter needs a line in a file, with a name, a 0 and a random token of 16 to 400 bytes.

    echo 'ann 0 only-an-example-token' > tmp/hunters
    tmp/main --listen 127.0.0.1:9000 --hunters tmp/hunters --data tmp/data --nearest 2

`--nearest` is the size of a set, from 1 to 10 (5 by default), and `--data` is the folder for the reports (data by default). The file of hunters is read at startup. Nothing is encrypted, so anyone who can watch the traffic can see tokens and positions.

To try it from bash:

    exec 3<> /dev/udp/127.0.0.1/9000
    ask() { printf 'only-an-example-token %s %s' "${cookie:--}" "$*" >&3; dd bs=1200 count=1 status=none <&3; }
    cookie=$(ask HELLO | cut -d ' ' -f 2)
    ask LISTED 1 51.5 -0.12
    ask LISTED 2 51.503 -0.12
    ask LISTED 3 51.51 -0.12
    ask AT 1 51.501 -0.12

After three lines of `OK`, that prints:

    SET 1 0 445
    MARK 1 51.5 -0.12 111
    MARK 2 51.503 -0.12 223

## The protocol
A request is one datagram of text, of up to 512 bytes: `TOKEN COOKIE COMMAND`. If the cookie isn't the one for the sender's address, nothing is done, and the reply is `COOKIE` and the right one. So begin with `TOKEN - HELLO`. The cookie changes when your address does, or the broker restarts. Check in again whenever you get a new one.

| Command | Meaning | Reply |
|-|-|-|
| `AT POSITION LAT LON` | Checks in, and subscribes you for 30 minutes. Give each `AT` a higher POSITION number than the last, even a retry. | An update, or `STALE N` if the broker already has position N, which is at least as new |
| `ACK POSITION REVISION` | Acknowledges an update. | None |
| `LISTED MARK LAT LON` | There's a new mark. | `OK LISTED MARK` |
| `RECOVERED MARK` | You found the mark, so it leaves your set for good. | `OK RECOVERED MARK` |
| `DESTROYED MARK` | The mark leaves everyone's set for good. | `OK DESTROYED MARK` |

Places are WGS 84 degrees, with up to 7 decimals. A mark's number is from 0 to 4294967295. `OK` means that the report is on disk. Send a report again until it's answered, since a repeat does no harm.

A refused report gets a reply such as `ERR taken LISTED 7`. The reason is `taken` (that number is at another place), `unknown` (no such mark), `gone` (it's been destroyed) or `retry` (it may not have been saved). Any request may get `ERR token`, `ERR syntax` or `ERR busy`.

An update is one datagram, and always has the whole set:

    SET POSITION REVISION RADIUS
    MARK NUMBER LAT LON METERS     for each mark, nearest first
    MISSED COUNT                   only if copies have been dropped
    REPORT NUMBER DESTROYED MARK   for up to 8 copies, each as its command was written

- RADIUS is in meters on the ground, around the position that the update names. Check in when you're further than that from it. It's 0 if less than a meter might change the set, and 20000000 if nothing could. It's always safe, but may not be the widest that is.
- The broker sends a new revision when a report touches your set or narrows your radius, and repeats it until you acknowledge it. Acknowledge every update, and show the one with the highest POSITION, and then REVISION.
- A copy comes in each update until one of them is acknowledged. Their numbers only go up, so skip those that you've seen.
- Behind a NAT, an update only gets through while the NAT remembers you. Its copies come with your next check-in, if you're still subscribed.

## What's proved, and what isn't
Distance is the straight line between two places at sea level, each rounded to a grid of centimeters. These are proved for points on that grid:
- A set, as it's worked out, is exactly the nearest marks that are listed, not destroyed and not found by that hunter, with ties going to the lower number.
- A check-in from anywhere within the radius gives the same marks, if they haven't changed. This assumes that no two marks have one number.
- A position is refused just when its number is no higher than one that the running broker has accepted from that hunter, and then it changes nothing. Otherwise the hunter's set becomes the one for that position.

The store checks at every change that no report is altered or removed, and that no listing, find or destruction is saved twice. That's what keeps marks' numbers distinct.

The rest is only tested:
- turning degrees into points, the text of datagrams, and that the radius is at least about half the gap to the next mark
- keeping subscribed sets and radii up to date as marks change, and who gets which copies, against a plain model over a network that loses, repeats and reorders
- tokens, cookies and addresses, and refusing a position that was delayed across a restart
- keeping confirmed reports through crashes, power cuts and disk faults

test/load.py runs the built program. With a million marks and 10,000 hunters, it used 200 MB and restarted in about 2 s. A check-in took 40 µs among the marks, and 5 ms from the far side of the Earth.

## The code
In src/, `server` receives datagrams, `protocol` reads and writes them, and `gate` admits their senders. `journal` saves the reports, and `hub` feeds them to the `broker`, which holds a `catalog` of marks and a `subscription` for each hunter. `view` works out a set and its radius, from the tree in `atlas` and the geometry in `space`.
