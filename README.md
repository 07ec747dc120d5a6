# Installation Signal Hookup

Turns an artist's wish for what plays where into a hookup drawing. You list the devices, the distances and the crate of adapters. It finds chains of splitters, converters and extenders, draws them as an SVG with numbered cables, and says which wishes it couldn't connect, and why.

    stet build
    tmp/main examples/pavilion.txt -o tmp/pavilion.svg

That saves the drawing, and prints the cables, where each adapter stands, and what's left over:

    Tidal Rooms: 8 of 9 wishes connected, with 18 cables and 10 adapters
    ...
    Not connected
      Film player -> Garden projector (picture): the crate is short of 1 × HDMI splitter and 1 × HDMI repeater

Without `-o`, the drawing goes to standard output and the lists to standard error. A job of `-` is read from standard input. The exit code is 0 if every wish is connected, 1 if some aren't, 2 if the job or the command line is wrong, and 3 if the output couldn't be written.

## The job file

    title: Two screens

    # Each kind of cable: connector/signal, what it carries, and its length limit.
    cable HDMI/digital: picture+sound, 10 m

    # Distances between places, as the cable runs.
    distance Booth -- Hall: 8.5 m

    # Each device, with its place and its sockets.
    device Player: Booth
      out main, preview: HDMI/digital
    device Left screen: Hall
      in: HDMI/digital
    device Right screen: Hall
      in: HDMI/digital

    # Each adapter, with how many the crate holds, its one in socket and its out sockets.
    adapter Splitter: 1
      in: HDMI/digital
      out A, B: HDMI/digital

    # The wishes, most important first, each for picture, sound or picture+sound.
    wish Player [main] -> Left screen: picture+sound
    wish Player [main] -> Right screen: picture

- A socket with no name is called after its connector. Either end of a wish may name a socket in brackets. Otherwise any will do.
- An extender is two adapters, a sender and a receiver, with a kind of cable between them.
- Cables follow the shortest way along the listed distances. Things at one place take a patch cable.
- An adapter stands at a place, or along the way if it has to, as in "9 m from Booth toward Foyer".

## What it looks for

It connects as many wishes as it can, and prefers earlier ones in a tie. Then it saves adapters, and then cable. The same job always gives the same drawing.

A splitter, or any adapter with several out sockets, may stand anywhere along the listed distances, to the centimetre. It's tried at every named place, and where the cables that lead to it, or on from it, are at their full length. In a job of two wishes that's enough: if any spot would do, one of those does.

**With three or more wishes, some spots go untried.** Wishes are added one at a time. A splitter's spot is chosen for the three things that it joins when it goes in, and it isn't slid along for a later wish. So the search can miss an arrangement in which two splitters between places depend on each other's spots, or one between places feeds three or more branches. The lists don't warn of that. If you know of such a spot, name it as a place.

If wishes are left over, it tries every arrangement of the crate over those spots. On a larger job it can't try them all, and says so. Then `--effort 10` searches up to ten times as long, and may connect more. That matters from about 40 wishes, if the crate has nothing to spare. A job of 50 wishes takes a second or two, and one of 1,000 takes 10 to 20 seconds.

## What's proved, and what isn't

The search only proposes. Each adapter and cable is checked, on every run, as it's added to the hookup, and a proposal that's refused would stop the program before it draws. It's proved that no hookup gets past those checks unless:

- Every cable joins an out socket to an in socket with the same connector and signal.
- Every cable's length is the distance between its ends, and is within its limit. Working out that distance is only tested.
- No socket takes two plugs.
- No more of an adapter are used than the crate holds.

It's also proved that a wish counts as not connected exactly when no unbroken cables carry its picture or sound from its source to its output. And no such wish could be connected by one more cable, from an empty out socket in the drawing to an empty in socket of its output.

The rest is only tested: reading the job file, the reasons given, and that the drawing and the lists show the hookup faithfully, with no box hidden. On small random jobs, the search connects the same wishes as a model that tries every cable. That two wishes are both connected whenever they can be is tested on random jobs, each written around a known solution. Nothing guarantees that it finds the fewest adapters or the least cable.
