# Installation Signal Hookup

This program is for the people who install picture and sound at an art pavilion, with one crate of adapters and no time to order more. You write a *job*, which is a text file that lists your devices, the distances between them, what's in the crate, and the artist's *wishes* for what plays where. The program works out a *hookup*, which is the adapters and cables to use, and where each one goes. It draws that as an SVG sheet with numbered cables, and says which wishes it couldn't connect, and why.

## A first job

This job is in examples/small.txt:

```
title: Two screens

# A kind of cable has a connector and a signal, what it carries, and a length limit.
cable HDMI/digital: picture+sound, 10 m
cable VGA/analog: picture, 15 m

# Distances between places are measured as the cable would lie.
distance Booth -- Hall: 8.5 m

# Each device has a place and some sockets.
device Player: Booth
  out: HDMI/digital
device Left screen: Hall
  in: HDMI/digital
device Right screen: Hall
  in: HDMI/digital
device Old projector: Hall
  in: VGA/analog

# Each adapter has a count in the crate, one in socket and some out sockets.
adapter Splitter: 2
  in: HDMI/digital
  out A, B: HDMI/digital

# The most important wish comes first. Each is for picture, sound or picture+sound.
wish Player -> Left screen: picture+sound
wish Player -> Right screen: picture
wish Player -> Old projector: picture
```

Build the program and run the job, from the top of this folder:

```
stet build
tmp/main examples/small.txt -o tmp/small.svg
```

The second command saves the drawing as tmp/small.svg, which any browser can show, and prints these lists:

```
Two screens: 2 of 3 wishes connected, with 3 cables and 1 adapter

Cables
  1  HDMI/digital  8.5 m  Player [HDMI]  -> Splitter [HDMI]
  2  HDMI/digital  patch  Splitter [A]   -> Left screen [HDMI]
  3  HDMI/digital  patch  Splitter [B]   -> Right screen [HDMI]

Adapters
  Splitter  Hall

Left in the crate
  1 × Splitter

Not connected
  Player -> Old projector (picture): nothing in the crate takes picture from HDMI/digital to VGA/analog
```

Each row under "Cables" gives a cable's number in the drawing, its kind, its way, and the two sockets that it joins. A cable's *way* is the ground that it covers, which is the shortest route along the listed distances. A *patch* is a cable whose way is 0 m, because both its ends are at one spot. "Adapters" says where each adapter stands.

There's a larger job to try in examples/pavilion.txt.

## Running a job

The command takes the job's file, or `-` to read the job from standard input. With `-o FILE`, it saves the drawing there. Without that, the drawing goes to standard output and the lists go to standard error.

| Exit code | What it means |
|-|-|
| 0 | Every wish is connected. |
| 1 | Some wishes aren't connected, as in the job above. |
| 2 | The job or the command line is wrong, and nothing is written. A job with no wishes counts as wrong. |
| 3 | The output couldn't be written. |

A job of up to 100 wishes usually takes a second or two, or about five if you list the crate's cables, and up to 15 seconds if some wishes are left over. That goes for a crate with up to 100 of each part too. One source with hundreds of outputs in many places is slower. Over 30 places, 300 outputs take half a minute, and 1,000 take several minutes.

## Writing a job

The first job shows most kinds of line. These are the rest of the rules.

### Sockets and adapters

- A socket with no name is called after its whole connector. Either end of a wish may name a socket in brackets, as in `wish Player [main] -> Left screen: picture`. Otherwise any socket will do.
- An extender is two adapters, a sender and a receiver, with a kind of cable between them.
- An adapter stands at a named place, or along the way if it has to, as in "9 m from Booth toward Foyer".
- In cable lines and socket lines alike, the connector ends at the first slash that isn't in a fraction.
  - A slash is in a fraction if a digit comes directly after it, and the digits directly before it (one or more) begin the connector or follow a space. The last slash is never in a fraction.
  - So `1/4 inch jack/line` has the connector `1/4 inch jack`, and `Jack 1/4 / line` has `Jack 1/4`. `RCA/S/PDIF`, `RJ45/100BASE-T/PoE` and `Cat 6/10G` have `RCA`, `RJ45` and `Cat 6`.

### Cables from the crate

Cables are made to length, unless you list the ones that you have. Those are the job's *stock*, and one line gives all the stock of one kind:

    stock HDMI/digital: 6 × 2 m, 2 × 5 m, 1 × 10 m

Each cable of that kind, even a patch, then comes from the crate, and reads like `8.5 m, take 10 m` in the lists. Its *whole length*, from plug to plug, counts against the limit, so a cable that's over the limit is never taken. You may write `x` for `×`. List a length with a count of 0 if you could get it, and the program can tell you when it would help.

### Slack

*Slack* is how much longer than its way every cable but a patch has to be. It's 0 m unless the job has a line like this:

    slack: 0.5 m

A cable that's made to length is then its way plus the slack, and reads like `8.5 m, cut 9 m`. A stocked one is at least that long. The slack is added once for each cable, and counts against the limit, so a limit of 10 m reaches 9.5 m. Slack covers no ground, so ways, adapters' spots and reaches are all measured along the listed distances.

### Passive adapters

An adapter such as a coupler doesn't refresh the signal, so mark it as *passive*:

    adapter Coupler: 4, passive
      in: HDMI/digital
      out: HDMI/digital

Cables that passive adapters join count as one. Their whole lengths add up, each with its own slack, and have to be within the least limit among their kinds. Any other adapter starts the limit again. For now, a passive adapter has just one out socket, and a job with a passive splitter is refused.

## When a wish isn't connected

The lists give a reason for each wish that's left out. Two of the reasons need a word of explanation:

- "The crate is short of" names adapters or stocked cables that would add that wish. Wherever more cables of the listed lengths alone would do, that's the reason that is given.
- "The longest chain reaches" means that the output is too far away. A *chain* is a row of cables with adapters between them, and no chain from the crate carries that wish any farther.

From about seven wishes, or with many models of adapter or many couplers, the program often can't try every arrangement. If a wish is left out, the lists then end with this warning:

    The search didn't try every arrangement, so a higher --effort may connect more.

Running the job again with `--effort 10` searches up to ten times as long. That matters from about 40 wishes if the crate has no adapters to spare, and from about 20 if it has no cables to spare.

**Keep the first drawing, and save the next under another name.** On a rich crate, with many of each part, a higher `--effort` can connect fewer wishes. One job fell from 21 to 18.

Under the warning, three reasons speak only of what was found, since a longer chain or a better hookup may have been missed:

| Without the warning | With it |
|-|-|
| the longest chain reaches | the longest chain that was found reaches |
| the crate is short of | the hookup that was found is short of |
| no splitter in the crate gets around that | no way around that was found |

## How the search works

The program connects as many wishes as it can, and prefers earlier ones in a tie. Then it saves adapters, then keeps splitters at named places, and then saves cable, going by the ways. The same job at the same effort always gives the same drawing.

With stock, it moves adapters or takes other chains when that connects more wishes. It takes longer cables if that lets an adapter stand at a named place on its way, but never one where a shorter one that's left would do.

A splitter, or any adapter with several out sockets, may stand anywhere along the listed distances, to the centimetre. It's tried at every named place, and where the cables that lead to it, or on from it, are at their full length. With the wishes tried in every order, that's enough: if any spots would do, some of those do.

If wishes are left over, it tries every arrangement of the crate over those spots, for as long as its effort allows. If a crate is too rich to search in time, the program hurries and keeps the best that it found, with the warning if a wish is left out. A job with stock and hundreds of outputs is always searched in a hurry. A hurried hookup may take more adapters than it needs, and `--effort` puts off the hurry. src/budget.stet says how the work is counted, and what a hurry gives up.

## What's proved, and what's only tested

A proof covers every job, while a test covers the jobs that it tries. `stet prove --thorough` checks the proofs, and `stet test --thorough --scripts` runs the tests.

The proofs start from the job as it was read, and stop at the hookup and the list of wishes that aren't connected. They don't say that the search connects all that it could, or that the program finishes.

### Checked for every job

The search only proposes. Each adapter and cable is checked as it's added to the hookup, and so are the shortest ways between places. A proposal that's refused would stop the program before it draws. It's proved that no hookup gets past those checks unless:

- Every cable joins an out socket to an in socket with the same connector and signal.
- Every device and adapter stands at a listed place, or partway along a listed distance.
- Every cable's way is exactly the shortest one between its ends along the listed distances.
- Every cable but a patch is at least as long as its way plus the slack, and one that's made to length is exactly that long. A cable of a stocked kind is of a listed length.
- No cable, alone or joined to others by passive adapters, is over its limit by whole lengths.
- No socket takes two plugs.
- No more of an adapter, or of the cables of one kind and length, are used than the crate holds.

### Proved

- A wish counts as not connected exactly when no unbroken cables carry its picture or sound from its source to its output.
- No wish is left out if just one more cable, between two empty sockets, would connect it. That means a cable that's left in the crate or is made to length, and that keeps the rules above.
- Every adapter in the hookup has a cable in its in socket.
- A job with no wishes never gets to the step that saves or prints the drawing.
- The checks never refuse a cable that keeps those rules, so long as the cable into a passive adapter is laid before the one out of it.
- After the search, a last step connects any wish that lacks only a cable. That step can't crash, unless measuring a distance does.

### Only tested

- **Reading the job file** is tested on examples, on damaged copies of one, on names that are full of punctuation, on every short mix of digits, spaces and slashes as a kind of cable, and as part of the random jobs below.
- **The sheet and the lists** are read back on random jobs. The sheet's wires, boxes, sockets and notes have to match the hookup, and so does each row of the lists. No box or cable label may be hidden.
- **The wishes that are connected** are compared, on small random jobs, with those of a brute force that tries every cable, with every adapter at every spot. Those jobs have up to five wishes, or four with stock and passive adapters, or three with slack. Other jobs, of up to six, are written around a known solution. Nothing guarantees that the program finds the fewest adapters or the least cable.
- **The choice of stocked cables** is tested on random jobs, where none may be taken if a shorter one that's left would reach.
- **The adapters' spots** are tested on random corridors with cables made to length. Each chain between two devices or splitters has to have as few adapters along the way as a model that tries them at every metre, in the same order and on the same way. With stock, that doesn't always hold, because the program only trades cables between two chains at a time, and doesn't try every choice for a long one.
- **The warning** is tested for a search that stops early, for one that hurries, and for one that has too many chains to keep or to try.
- **The times** are tested on ten jobs whose crates hold up to 100 of each part, six of them drawn at random.
- **The reasons** are compared with a model's on small random jobs. With what the crate is "short of" added, the brute force has to connect that wish and all the connected ones. Less may do, if the other wishes are hooked up differently. Where more cables alone would do, the reason has to name only cables, though on a large job the search for that may give up. However short the search is, a reason may only blame the crate if there's no warning and the brute force can't add the wish either.
- **The length in "the longest chain reaches"** is compared with the longest of all the chains in random crates of up to nine models, or up to six with stock.
- **Every valid job should get a drawing,** but it isn't proved that the search's proposals always pass the checks, or that the search, the measuring, the reasons and the drawing never crash. They're tested on crowded random jobs, and on one of 1,000 screens.
