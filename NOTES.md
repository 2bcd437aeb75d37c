# Notes

## Open questions
- **Who may report what?** The spec doesn't say. Any hunter with a token may list or destroy any mark, and one report is enough. Should that take a second witness, or a moderator?
- **Can a destroyed mark come back?** Here it can't, so that a delayed report never revives one. A mark that was destroyed or listed by mistake has to be listed again under a new number. Listing it again under the old one, at the same place, counts as a repeat: the reply is `OK`, and it stays destroyed. Should that be `ERR gone`, so that whoever tries it is warned?
- **Does "recovered" take a mark away from everyone?** Here it has the surveyor's meaning: the reporter found the mark in place. It leaves only that hunter's set.
- **How exact is "nearest"?** Here places are rounded to a grid of centimeters, and distances on that grid are compared exactly. So two marks whose true distances are within 4 cm of each other may come in either order, though always the same one from the same place. Marks with the same coordinates always tie.
- **Is "nearest" by a straight line, or along the ground?** Here it's the straight line through the Earth, which is the true distance meant above. The two orders agree to those 4 cm for marks within 50 km. At 1,000 km, a mark can come first though it's up to 14 m further along the ground.
- **Should a cookie expire?** Here it lasts until a restart. So a hunter who once had an address and port can go on forging requests from it, and have updates sent to whoever has it now. That's the one exception to the second half of rule 6, short of watching the traffic. One request of 43 bytes got about 2,000 sent there in 8 s.
- **Should copies outlast a subscription?** Here they don't. A restart, or 30 minutes with no check-in, ends a subscription silently and drops its unacknowledged copies. The next check-in still gives the right set, but a hunter who stays within their radius has no reason to make one for up to 30 minutes.
- **Should a hunter be allowed 1,000 reports a second?** Here they are, so that a catalog can be imported. But each report is worked through for every set that it touches, and nobody is answered meanwhile. 500 at once beside a crowd of 300 held up everyone for 0.5 s, and beside 3,000 for 3.4 s. One hunter can also use up the room for reports. A lower limit for all but importers would curb both.
- **Is 32 copies a second enough?** Here a backlog goes out 8 at a time, each quarter of a second. So of 300 reports that touch a set at once, even a hunter who loses no datagrams misses 44, and waits 8 s for the last. The set itself isn't delayed.

## Rules that must always hold
1. My set is exactly the nearest marks that are still standing and that I haven't found. Of two that are equally far away, the one with the lower number comes first.
2. While I stay within my radius, my set can't change unless the marks do.
3. A position of mine that was delayed never replaces a newer one.
4. While I'm subscribed, I get a copy of each report that touches my set, even if some datagrams are lost, or else I'm told how many I missed. I get no others.
5. A report that the broker has confirmed is never lost, and sending it again never makes it count twice.
6. Nobody can act or be subscribed in my name without my token, and a forged request never gets a stranger more bytes than it had.

## Other rules
- A report touches a set if its mark is in the set just before or just after it, at the hunter's latest position. The reporter gets a copy like anyone else.
- A copy doesn't say who made the report, since that would show where they are. Positions are never saved.
- Updates that a report causes go out within a quarter of a second. An unacknowledged one is sent again after 1 s, and then at doubling intervals of up to 64 s.
- Up to 256 copies wait for a hunter. After that the oldest is dropped, and `MISSED` counts the drops since the subscription began. That includes a copy that arrived but wasn't acknowledged in time, so it can be too high, but never too low.
- A report that would only widen a radius sends no update.
- Requests that are on their way together may be handled in any order. So wait for a listing's `OK` before you report on that mark, or you may get `ERR unknown`.
- A hunter has one subscription, at the address of their newest position.
- A hunter may send 1,000 requests a second. Check-ins are limited to 5 a second, after a burst of 20. Beyond that, the reply is `ERR busy`.
- A datagram gets no reply if it's under 24 bytes, over 512, or isn't a token of at least 16 bytes, a cookie and a command.
