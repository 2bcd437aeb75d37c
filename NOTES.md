# Notes

## Open questions
- **Who may report what?** The spec doesn't say. Any hunter with a token may list or destroy any mark, and one report is enough. Should that take a second witness, or a moderator?
- **Can a destroyed mark come back?** Here it can't, so that a delayed report never revives one. A mark that was destroyed or listed by mistake has to be listed again under a new number.
- **Does "recovered" take a mark away from everyone?** Here it has the surveyor's meaning: the reporter found the mark in place. It leaves only that hunter's set.

## Rules that must always hold
1. My set is exactly the nearest marks that are still standing and that I haven't found. Of two that are equally far away, the one with the lower number comes first.
2. While I stay within my radius, my set can't change unless the marks do.
3. A position of mine that was delayed never replaces a newer one.
4. When a report touches my set I get a copy, even if some datagrams are lost. Nobody else gets one.
5. A report that the broker has confirmed is never lost, and sending it again never makes it count twice.
6. Nobody can act or be subscribed in my name without my token, and nobody can aim the broker's datagrams at a stranger.
