# Notes

## Open questions
None.

## Rules that must always hold
1. Every cable joins an out socket to an in socket with the same connector and the same signal.
2. Every cable but a patch is at least as long as its way plus the slack. No cable, alone or joined to others by passive adapters, is over the least limit among their kinds, by whole lengths.
3. No socket takes two plugs.
4. The drawing never uses more of an adapter, or more cables of a kind and length, than the crate holds.
5. Each wish either has unbroken cables from its source to its output, which carry the picture or the sound that I asked for, or is listed as not connected.
6. A wish is never listed as not connected when one more cable, between empty sockets in the finished drawing, would connect it. That means a cable that we have, within the limits of rule 2.
7. Unless the lists warn that the search didn't try everything, no arrangement of the crate's adapters and cables connects more wishes than the drawing does.
8. A socket with no name is called after its whole connector, in the lists, on the sheet and in wishes.
9. A reason states no more than is known. Where it says "the longest chain reaches", no chain from the crate carries that wish any farther. Under the warning of rule 7, it never says "the crate is short of".
10. No cable is taken where a shorter one that's left in the crate would do.
11. With cables made to length, no leg has more adapters along the way than it needs, given those adapters, in that order, on that way. A leg is a row of cables between two devices or splitters, with adapters that have one out socket each.

## Other rules
- The whole lengths of stocked cables only break a tie between hookups that are otherwise as good.
- Two places that are listed as 0 m apart take a patch. One that's made to length counts as 0 m.
- The sheet gives the slack even if no cable on it needs any.
- The search counts steps and not seconds, so a slow machine takes longer and gives the same drawing.
- The crate is never short of a listed length that's over the limit.
- There are no mixers or switchers. An adapter has one in socket, and two sources never share a cable.
- A device never passes a signal on. Its out sockets play only its own content, so an amplifier is listed as an adapter.
- Each out socket of an adapter has all that came in and that its kind of cable carries. To keep left and right apart, name the source's sockets in the wishes.
- A wish for picture+sound needs both in one cable. Two separate wishes may take one cable or two.
- Names match whatever their case, and however many spaces part their words, but `Hall 1` isn't `Hall1`. They can't contain a colon. A comment takes a whole line.
- A wish's source ends at its first `->`, so a wish is refused if it names an out socket that has `->` in its name.
- Lines end with LF or CR LF. A job with any other line break between two words is refused.
- Lines may come in any order, except that sockets follow their device or adapter.
- A job is refused if it lists something twice, has two kinds of cable that print alike, whatever their case, or has a socket with no cable line for its kind. A missing distance only leaves the wishes that need it unconnected.
- No two boxes in the drawing have one name. So a job is refused if a device and an adapter share a name, or if one is called `Splitter #2` and the crate holds two or more of `Splitter`.
- Lengths are in metres, to the centimetre, up to 1,000 km.
- What the crate is "short of" would add that one wish to this drawing. It needn't be the least that would do, and it isn't a total for all the missing wishes. It's worked out before any last cable that rule 6 adds, so in that rare case it may count on the same socket or the same cable.
- A reason that names only cables may count on other wishes being hooked up differently, and is given even if today's crate couldn't connect that wish by itself. Otherwise "the longest chain" and "nothing in the crate takes" go by the cables that we have.
- A reason may blame sockets where more adapters would help only by moving other wishes.
- A device that no wish names isn't drawn. One that's both a source and an output is drawn on both sides.
- The drawing replaces any file that `-o` names, except one that holds the job itself or an exact copy of it.
