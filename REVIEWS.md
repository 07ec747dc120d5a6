# Reviews

## 2027-01-08, after the slack ticket

### What was tried
- About 12,000 random jobs of up to five wishes, and 133 of 8 to 25, mixing slack, stock and passive adapters. A separate script checked each one's lists for ways, slack, limits, sockets, counts, shorter cables left over, and which wishes are connected. None broke a rule or crashed.
- For the small ones, adding what the crate is "short of", and shuffling the wishes and adapters while naming more places. Neither contradicted an answer, short of the search's warning.
- About 3,500 jobs built around a known solution, with no adapter or cable to spare. Each was connected in full, or gave the warning.
- 2,000 chains along a row of places, and crates with up to 100 couplers. Those gave the two bugs below.
- Slack at the limit and a centimetre over, odd lengths and counts, markup in the title, an empty job, a drawing given as the job, and `-o` naming the job, a link to it or a missing folder. One sheet with slack and stock was looked at in a browser.

### Bug 1: a bag of couplers makes a one-cable job take minutes
    cable HDMI/digital: picture+sound, 15 m
    cable RJ45/HDBaseT: picture+sound, 70 m
    stock HDMI/digital: 20 x 0.5 m, 20 x 1 m, 20 x 2 m, 20 x 3 m, 20 x 5 m, 10 x 10 m
    stock RJ45/HDBaseT: 20 x 1 m, 20 x 2 m, 20 x 5 m, 20 x 10 m, 10 x 20 m, 3 x 50 m
    distance Booth -- Hall: 8 m
    distance Booth -- Garden: 90 m
    device Player: Booth
      out: HDMI/digital
    device Screen: Hall
      in: HDMI/digital
    adapter Sender: 3
      in: HDMI/digital
      out: RJ45/HDBaseT
    adapter Receiver: 3
      in: RJ45/HDBaseT
      out: HDMI/digital
    adapter Repeater: 4
      in: HDMI/digital
      out: HDMI/digital
    adapter HDMI coupler: 10, passive
      in: HDMI/digital
      out: HDMI/digital
    adapter RJ45 coupler: 50, passive
      in: RJ45/HDBaseT
      out: RJ45/HDBaseT
    wish Player -> Screen: picture

**Right answer:** one 10 m HDMI cable, within seconds. README.md says that a job of up to 100 wishes takes about five with stock. Its words on "many couplers" are about the warning, and not about time.

**What it did:** it gave that answer after 84 s, with nothing printed meanwhile. With 100 RJ45 couplers it took 252 s, and with 10 about 1 s. With 50 and `slack: 0.5 m`, it took 115 s. Up to four jobs were running at once, on four cores.

### Bug 2: an adapter stands along the way when it could be at a named place
    cable HDMI/digital: picture+sound, 15 m
    cable VGA/analog: picture, 20 m
    distance Booth -- Door: 8 m
    distance Door -- Foyer: 3 m
    distance Foyer -- Hall: 14 m
    distance Hall -- Apse: 14 m
    device Player: Booth
      out: HDMI/digital
    device Projector: Apse
      in: VGA/analog
    adapter Repeater: 1
      in: HDMI/digital
      out: HDMI/digital
    adapter Converter: 1
      in: HDMI/digital
      out: VGA/analog
    wish Player -> Projector: picture

**Right answer:** the Repeater in the Foyer and the Converter in the Hall, with cables of 11 m, 14 m and 14 m. That takes the same adapters and as much cable. README.md says that an adapter stands along the way "if it has to", and the ticket on stock says that it "stands at a named place if it can". The program gives this very answer if the first two distances are written as `Booth -- Foyer: 11 m`.

**What it did:** it put the Repeater at the Door, and the Converter `10 m from Foyer toward Hall`. The hookup works, but the installer has to mount a converter partway along a run. The slack ticket's closing note saw this too. A cure would change the answer for jobs with no stock or slack, which rules 11 and 12 in NOTES.md hold still.

### For the owner to decide
1. **"No splitter in the crate gets around that" can hide that one more would.** This job leaves out `Film -> Screen` with that reason, and no warning. With `Splitter: 2`, all three wishes are connected, since the Projector moves to its VGA socket. Should the reason be "short of 1 × Splitter"? Today another wish is moved to another socket only when cables alone are lacking.

       cable HDMI/digital: picture+sound, 15 m
       cable VGA/analog: picture, 20 m
       device Titles: Hall
         out: HDMI/digital
       device Film: Hall
         out: HDMI/digital
       device Monitor: Hall
         in: VGA/analog
       device Projector: Hall
         in: HDMI/digital
         in: VGA/analog
       device Screen: Hall
         in: HDMI/digital
       adapter Splitter: 1
         in: HDMI/digital
         out: HDMI/digital
         out: VGA/analog
       wish Titles -> Monitor: picture
       wish Film -> Projector: picture
       wish Film -> Screen: picture

2. **A length with a count of 0 isn't always asked for.** README.md says to list one "if you could get it". But with `stock HDMI/digital: 1 x 5 m, 0 x 10 m` and one screen 8.5 m away, the reason is "the longest chain reaches 5 m", and the 10 m cable isn't named. That follows the ticket on stock, though an installer may give up on a wish that one cable would connect.
3. **Under the warning, "the crate is short of" is stated as a fact, and may be false.** Of the jobs built around a solution, 62 left a wish out under the warning, and one of those had just three wishes. It was told that it lacked two cables, yet `--effort 10` connected all three from the same crate. Should this reason be hedged, as "the longest chain that was found" is?
4. **`-o` replaces another job file without asking,** as NOTES.md says. Only the job that's being read is protected.
