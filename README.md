# Installation Signal Hookup

Turns an artist's wish for what plays where into a hookup drawing. You list the devices, the distances and the crate of adapters. It finds chains of splitters, converters and extenders, draws them as an SVG with numbered cables, and says which wishes it couldn't connect, and why.

    stet build
    tmp/main examples/pavilion.txt -o tmp/pavilion.svg

That saves the drawing, and prints the cables, where each adapter stands, and what's left over:

    Tidal Rooms: 8 of 9 wishes connected, with 18 cables and 10 adapters
    ...
    Not connected
      Film player -> Garden projector (picture): the crate is short of 1 × HDMI splitter and 1 × HDMI repeater

Without `-o`, the drawing goes to standard output and the lists to standard error. A job of `-` is read from standard input. The exit code is 0 if every wish is connected, 1 if some aren't, 2 if the job or the command line is wrong, and 3 if the output couldn't be written. A job with no wishes is wrong, so nothing is written for it.

## The job file

    title: Two screens

    # Each kind of cable: connector/signal, what it carries, and its length limit.
    cable HDMI/digital: picture+sound, 10 m

    # All the crate's cables of a kind. With no such line, a kind is made to length.
    stock HDMI/digital: 6 × 2 m, 2 × 5 m, 1 × 10 m

    # How much longer than its way every cable but a patch has to be. With no such line, it's 0 m.
    slack: 0.5 m

    # Distances between places, as the cable runs.
    distance Booth -- Hall: 8.5 m

    # Each device, with its place and its sockets.
    device Player: Booth
      out main, preview: HDMI/digital
    device Left screen: Hall
      in: HDMI/digital
    device Right screen: Hall
      in: HDMI/digital

    # Each adapter, with how many the crate holds, its one in socket and its out sockets.
    adapter Splitter: 1
      in: HDMI/digital
      out A, B: HDMI/digital
    adapter Coupler: 4, passive
      in: HDMI/digital
      out: HDMI/digital

    # The wishes, most important first, each for picture, sound or picture+sound.
    wish Player [main] -> Left screen: picture+sound
    wish Player [main] -> Right screen: picture

- In cable lines and socket lines alike, the connector ends at the first slash that isn't in a fraction.
  - A slash is in a fraction if a digit comes directly after it, and the digits directly before it (one or more) begin the connector or follow a space. The last slash is never in a fraction.
  - So `1/4 inch jack/line` has the connector `1/4 inch jack`, and `Jack 1/4 / line` has `Jack 1/4`. `RCA/S/PDIF`, `RJ45/100BASE-T/PoE` and `Cat 6/10G` have `RCA`, `RJ45` and `Cat 6`.
- A socket with no name is called after its whole connector. Either end of a wish may name a socket in brackets. Otherwise any will do.
- Each cable of a stocked kind, even a patch, is one from the crate, and reads like `8.5 m, take 10 m`. Its whole length counts against the limit, so one that's over the limit is never taken. In a stock line, `x` may stand for `×`, and a count may be 0.
- With slack, a cable that's made to length is its way plus the slack, and reads like `8.5 m, cut 9 m`. A stocked one is at least that long. The slack is added once for each cable but a patch, and counts against the limit, so a limit of 10 m reaches 9.5 m.
- Slack covers no ground. Ways, adapters' spots and the lengths in "the longest chain reaches" are measured along the listed distances.
- Cables that passive adapters join count as one. Their whole lengths add up, each with its own slack, and have to be within the least limit among their kinds. Any other adapter starts the limit again.
- For now, a passive adapter has just one out socket. A job with a passive splitter is refused.
- An extender is two adapters, a sender and a receiver, with a kind of cable between them.
- Cables follow the shortest way along the listed distances. Things at one place take a patch cable.
- An adapter stands at a place, or along the way if it has to, as in "9 m from Booth toward Foyer".

## What it looks for

It connects as many wishes as it can, and prefers earlier ones in a tie. Then it saves adapters, then keeps splitters at named places, and then saves cable, going by the ways. The same job always gives the same drawing.

With stock, it moves adapters or takes other chains when that connects more wishes. It takes longer cables if that lets an adapter stand at a named place on its way, but never one where a shorter one that's left would do. "The crate is short of" names cables too, of the lengths that are listed, so list a length with a count of 0 if you could get it. Wherever more of those alone would add a wish, that's the reason that is given.

A splitter, or any adapter with several out sockets, may stand anywhere along the listed distances, to the centimetre. It's tried at every named place, and where the cables that lead to it, or on from it, are at their full length. With the wishes tried in every order, that's enough: if any spots would do, some of those do.

If wishes are left over, it tries every arrangement of the crate over those spots. From about seven wishes, or with many models of adapter or many couplers, it often can't try them all, and says so. Then `--effort 10` searches up to ten times as long, and may connect more. That matters from about 40 wishes if the crate has no adapters to spare, and from about 20 if it has no cables to spare.

Under that warning, three reasons speak only of what was found, since a longer chain or a better hookup may have been missed:

| Without the warning | With it |
|-|-|
| the longest chain reaches | the longest chain that was found reaches |
| the crate is short of | the hookup that was found is short of |
| no splitter in the crate gets around that | no way around that was found |

Where a reason says "the longest chain reaches", no chain from the crate carries that wish any farther.

A job of up to 100 wishes usually takes a second or two, or about five with stock, and up to 15 seconds if some are left over. That goes for a crate with up to 100 of each part too. If one is too rich to search in that time, the program hurries and keeps the best that it found, with the warning if a wish is left out. That may take more adapters than it needs, and `--effort` puts off the hurry.

One source with hundreds of outputs in many places is slower. Over 30 places, 300 outputs take half a minute, and 1,000 take several minutes. With stock, such a job is searched in a hurry.

## What's proved, and what isn't

The hookup is the adapters and cables that the program chose. A cable's way is the distance that it covers, and its whole length is from plug to plug. A patch is a cable whose way is 0 m.

The proofs start from the job as it was read, and stop at the hookup and the list of wishes that aren't connected. They don't say that the search connects all that it could, or that the program finishes.

### Checked on every run

The search only proposes. Each adapter and cable is checked as it's added to the hookup, and so are the shortest ways between places. A proposal that's refused would stop the program before it draws. It's proved that no hookup gets past those checks unless:

- Every cable joins an out socket to an in socket with the same connector and signal.
- Every device and adapter stands at a listed place, or partway along a listed distance.
- Every cable's way is exactly the shortest one between its ends along the listed distances.
- Every cable but a patch is at least as long as its way plus the slack, and one that's made to length is exactly that long. A cable of a stocked kind is of a listed length.
- No cable, alone or joined to others by passive adapters, is over its limit by whole lengths.
- No socket takes two plugs.
- No more of an adapter, or of the cables of one kind and length, are used than the crate holds.

### Proved

- A wish counts as not connected exactly when no unbroken cables carry its picture or sound from its source to its output.
- No wish is left out if just one more cable, between two empty sockets, would connect it. That means a cable that's left in the crate or is made to length, and that keeps the rules above.
- Every adapter in the hookup has a cable in its in socket.
- A job with no wishes never gets to the step that saves or prints the drawing.
- The checks never refuse a cable that keeps those rules, so long as the cable into a passive adapter is laid before the one out of it.
- After the search, a last step connects any wish that lacks only a cable. That step can't crash, unless measuring a distance does.

### Only tested

- **Reading the job file,** on examples, on damaged copies of one, on names that are full of punctuation, on every short mix of digits, spaces and slashes as a kind of cable, and as part of the random jobs below.
- **The sheet and the lists.** On random jobs, the SVG is read back by where things are on the page. Its wires, boxes, sockets and notes have to match the hookup, and so does each row of the lists. No box or cable label is hidden.
- **That the search connects what it can.** On small random jobs, it connects the same wishes as a brute force that tries every cable, with every adapter at every spot. Those have up to five wishes, or four with stock and passive adapters, or three with slack. Other jobs, of up to six, are written around a known solution. Nothing guarantees that it finds the fewest adapters or the least cable.
- **Which stocked cables are taken.** On random jobs, none is taken where a shorter one that's left would reach.
- **That adapters stand at named places where they can.** On random corridors with cables made to length, each row of adapters between two devices or splitters has as few along the way as a model that tries them at every metre, in the same order and on the same way. With stock, it doesn't always hold: the program only trades cables between two chains at a time, and doesn't try every choice for a long one.
- **The warning that it didn't try everything,** for running out of steps, for hurrying, and for having too many chains to keep or to try.
- **The times,** on nine jobs whose crates hold up to 100 of each part, six of them drawn at random.
- **The reasons.** On small random jobs, each is compared with a model's. With what the crate is "short of" added, the brute force has to connect that wish and all the connected ones. Less may do, if the other wishes are hooked up differently. Where more cables alone would do, the reason has to name only cables. On a large job, the search for that may give up. However few steps the search has, a reason only blames the crate if there's no warning and the brute force can't add the wish either.
- **That no chain goes farther than "the longest chain reaches".** On random crates of up to nine models, that length is compared with the longest of all their rows of adapters, and of stocked cables on crates of up to six.
- **That a valid job gets a drawing.** It isn't proved that the search's proposals always pass the checks, or that the search, measuring, the reasons and the drawing never crash. They're run on crowded random jobs, and on one of 1,000 screens.
