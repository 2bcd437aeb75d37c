# Notes

## Open questions
There are none.

## Rules that must always hold
1. My set is exactly the nearest marks that are still standing, that I haven't found and that are in my range, if I gave one. Of two that are equally far away, the one with the lower number comes first.
2. While I stay within my radius, my set can't change unless the marks do.
3. A position of mine that was delayed never replaces a newer one, whichever cookie it has.
4. While I'm subscribed, I get a copy of each report that touches my set, even if some datagrams are lost, or else I'm told how many I missed. I get no others.
5. A report that the broker has confirmed is never lost, and never counts twice. One with an old edition or tally never changes anything, however late it comes, even after a restart.
6. Nobody can act or be subscribed in my name without my token, and a forged request never gets a stranger more bytes than it had. The limit of that is a cookie's window: whoever has left an address can forge requests from it for up to 10 minutes, and a check-in among those can draw updates to it for 30 minutes more. Nothing is done on a cookie that was last sent more than 10 minutes ago.
7. `OK` is only sent if what the report says was so once it had been handled, and never if its count was higher than the present one. A listing says that its mark is standing, at that place.
8. Every accepted check-in subscribes me for 30 minutes, unless the broker restarts.
9. When memory is full, every new report is put off, so the broker never saves more than it can start again with under the same limit. Copies that wait for quiet hunters are dropped first, down to their share.
10. Only a keeper can move a mark or bring it back, and only I can change whether I've found it.
11. My check-in's set takes in every report that `LOOK` had shown, or that had been confirmed, before I sent it.
12. A check-in is only put off for lack of room if it would begin a subscription. Then it subscribes nobody, and doesn't use up its position number.

## Other rules
- Any hunter may list, recover or destroy any mark, and one report is enough. A hunter has a rate of reports, but no total.
- A destroyed mark keeps its place and its number.
- Two places are the same if their latitudes and longitudes are. So a correction from longitude 180 to -180 is a new report.
- Two marks whose distances are within 4 cm of each other may come in either order, though always the same one from the same place, and marks with the same coordinates always tie. The order along the ground agrees to those 4 cm for marks within 50 km, and to 14 m at 1,000 km.
- A hunter has one subscription, at the address of their newest position. When it runs out, or the broker restarts, they aren't told, and its unacknowledged copies are dropped.
- A report touches a set if its mark is in the set just before or just after it, at the hunter's latest position and range. So a move is copied even if the set keeps the same marks, and so is someone else's find or retraction. The reporter gets a copy like anyone else.
- A copy doesn't say who made the report, since that would show where they are. Positions and ranges are never saved.
- A report that would only widen a radius sends no update. One that narrows it only does so as far as its own mark calls for, so a check-in from the same place may give another radius. An empty set's radius can be narrowed by a mark at any distance, if that's now the nearest.
- A radius may be 0 if the set's last mark shares its spot with eight more.
- Updates that a report causes go out within a quarter of a second. An unacknowledged one is sent again after 1 s, and then at doubling intervals of up to 64 s.
- A backlog goes out one update each quarter of a second. So of 300 reports that touch a set at once, even a hunter who loses no datagrams misses 44. The set itself isn't delayed.
- `MISSED` counts the drops since the subscription began. That includes a copy that arrived but wasn't acknowledged in time, so it can be too high, but never too low.
- Beyond one for each subscriber, waiting copies may fill 1/128 of the memory limit and a third of the room that's left for reports, at 128 bytes each. When they would need more, every backlog is cut to its newest 128, or 64, and so on down to 1, whether or not its hunter is quiet. Each hunter whose backlog is cut is sent a new revision.
- Subscribers beyond one for each 8 KB of the limit are only taken while each has 1.2 KB to spare. The ceiling of 73% can come at about one for each 10 KB, mostly after a restart, or sooner with long names.
- On a full broker, memory that's freed may let some more reports in later.
- Requests that are on their way together may be handled in any order. So wait for a listing's `OK` before you report on that mark, or you may get `ERR unknown`. A report that overtakes the one before it gets `ERR changed` or `ERR gone`, and can be sent again once that one has its `OK`.
- A cookie's age is judged when its request is taken up, by a clock that changing the date doesn't move. Using a cookie doesn't renew it.
- A check-in that gets `ERR retry` counts as a request, but not toward the limit on check-ins. An old position gets `STALE`, whether or not there's room.
- A report that gets `ERR busy` counts toward neither the hunter's reports nor their requests, so it holds back none of their check-ins. But a keeper's reports can use up their requests. A correction that gets `ERR keeper` counts toward both, so beyond the rate it gets `ERR busy` instead. A `LOOK`, or a command that gets `ERR syntax`, only counts as a request. A restart gives everyone a full allowance.
- The broker counts reports separately for one hunter for each 16 KB of its memory limit, which is 25,600 with 400 MB. If more than that are reporting at once, the rest share allowances, and may get `ERR busy` early.
- If a hunter has several lines in the file, each token is a keeper's or not by the number on its own line.
- Each report is worked through for every set that it touches, and nobody is answered meanwhile. That takes up to 10 ms for a set on the far side of the Earth from its marks. So one report that touches many distant sets, a keeper's burst, or those of many hunters at once, can hold everyone up for seconds. A report that touches nobody's set is quick, wherever the subscribers are.
- After a crash, a journal that has been cut short opens with the reports that are left.
- A folder from before there were corrections still opens, but that older program refuses one that has a correction or a retraction.
- A datagram gets no reply if it's under 24 bytes, over 512, or isn't a token of at least 16 bytes, a cookie and a command.
