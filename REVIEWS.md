# Reviews

## 2027-01-08, after the slack ticket

### What was tried
- About 12,000 random jobs of up to five wishes, and 133 of 8 to 25, mixing slack, stock and passive adapters. A separate script checked each one's lists for ways, slack, limits, sockets, counts, shorter cables left over, and which wishes are connected. None broke a rule or crashed.
- For the small ones, adding what the crate is "short of", and shuffling the wishes and adapters while naming more places. Neither contradicted an answer, short of the search's warning.
- About 3,500 jobs built around a known solution, with no adapter or cable to spare. Each was connected in full, or gave the warning.
- 2,000 chains along a row of places, and crates with up to 100 couplers. Those gave the two bugs below.
- Slack at the limit and a centimetre over, odd lengths and counts, markup in the title, an empty job, a drawing given as the job, and `-o` naming the job, a link to it or a missing folder. One sheet with slack and stock was looked at in a browser.

### Bug 1: a bag of couplers makes a one-cable job take minutes
    cable HDMI/digital: picture+sound, 15 m
    cable RJ45/HDBaseT: picture+sound, 70 m
    stock HDMI/digital: 20 x 0.5 m, 20 x 1 m, 20 x 2 m, 20 x 3 m, 20 x 5 m, 10 x 10 m
    stock RJ45/HDBaseT: 20 x 1 m, 20 x 2 m, 20 x 5 m, 20 x 10 m, 10 x 20 m, 3 x 50 m
    distance Booth -- Hall: 8 m
    distance Booth -- Garden: 90 m
    device Player: Booth
      out: HDMI/digital
    device Screen: Hall
      in: HDMI/digital
    adapter Sender: 3
      in: HDMI/digital
      out: RJ45/HDBaseT
    adapter Receiver: 3
      in: RJ45/HDBaseT
      out: HDMI/digital
    adapter Repeater: 4
      in: HDMI/digital
      out: HDMI/digital
    adapter HDMI coupler: 10, passive
      in: HDMI/digital
      out: HDMI/digital
    adapter RJ45 coupler: 50, passive
      in: RJ45/HDBaseT
      out: RJ45/HDBaseT
    wish Player -> Screen: picture

**Right answer:** one 10 m HDMI cable, within seconds. README.md says that a job of up to 100 wishes takes about five with stock. Its words on "many couplers" are about the warning, and not about time.

**What it did:** it gave that answer after 84 s, with nothing printed meanwhile. With 100 RJ45 couplers it took 252 s, and with 10 about 1 s. With 50 and `slack: 0.5 m`, it took 115 s. Up to four jobs were running at once, on four cores.

### Bug 2: an adapter stands along the way when it could be at a named place
    cable HDMI/digital: picture+sound, 15 m
    cable VGA/analog: picture, 20 m
    distance Booth -- Door: 8 m
    distance Door -- Foyer: 3 m
    distance Foyer -- Hall: 14 m
    distance Hall -- Apse: 14 m
    device Player: Booth
      out: HDMI/digital
    device Projector: Apse
      in: VGA/analog
    adapter Repeater: 1
      in: HDMI/digital
      out: HDMI/digital
    adapter Converter: 1
      in: HDMI/digital
      out: VGA/analog
    wish Player -> Projector: picture

**Right answer:** the Repeater in the Foyer and the Converter in the Hall, with cables of 11 m, 14 m and 14 m. That takes the same adapters and as much cable. README.md says that an adapter stands along the way "if it has to", and the ticket on stock says that it "stands at a named place if it can". The program gives this very answer if the first two distances are written as `Booth -- Foyer: 11 m`.

**What it did:** it put the Repeater at the Door, and the Converter `10 m from Foyer toward Hall`. The hookup works, but the installer has to mount a converter partway along a run. The slack ticket's closing note saw this too. A cure would change the answer for jobs with no stock or slack, which rules 11 and 12 in NOTES.md hold still.

### For the owner to decide
1. **"No splitter in the crate gets around that" can hide that one more would.** This job leaves out `Film -> Screen` with that reason, and no warning. With `Splitter: 2`, all three wishes are connected, since the Projector moves to its VGA socket. Should the reason be "short of 1 × Splitter"? Today another wish is moved to another socket only when cables alone are lacking.

       cable HDMI/digital: picture+sound, 15 m
       cable VGA/analog: picture, 20 m
       device Titles: Hall
         out: HDMI/digital
       device Film: Hall
         out: HDMI/digital
       device Monitor: Hall
         in: VGA/analog
       device Projector: Hall
         in: HDMI/digital
         in: VGA/analog
       device Screen: Hall
         in: HDMI/digital
       adapter Splitter: 1
         in: HDMI/digital
         out: HDMI/digital
         out: VGA/analog
       wish Titles -> Monitor: picture
       wish Film -> Projector: picture
       wish Film -> Screen: picture

2. **A length with a count of 0 isn't always asked for.** README.md says to list one "if you could get it". But with `stock HDMI/digital: 1 x 5 m, 0 x 10 m` and one screen 8.5 m away, the reason is "the longest chain reaches 5 m", and the 10 m cable isn't named. That follows the ticket on stock, though an installer may give up on a wish that one cable would connect.
3. **Under the warning, "the crate is short of" is stated as a fact, and may be false.** Of the jobs built around a solution, 62 left a wish out under the warning, and one of those had just three wishes. It was told that it lacked two cables, yet `--effort 10` connected all three from the same crate. Should this reason be hedged, as "the longest chain that was found" is?
4. **`-o` replaces another job file without asking,** as NOTES.md says. Only the job that's being read is protected.

## 2027-01-08, a second look

The program is unchanged since the review above, so its two bugs and four questions are still open.

### What was tried
- **Rule 9,** on 30,000 one-wish jobs with slack, stock and passive adapters, against a separate model that tries every row of adapters and cables. Apart from 61 that gave the warning, each had the model's reach, or was connected with the model's fewest adapters. None of the 61 left out a wish that could be connected.
- **Rules 11 and 12,** on about 130 jobs each, of up to 16 wishes, against builds from before stock and from before slack. The lists and sheets were the same to the byte. For the times, see question 6.
- About 29,000 jobs of two to four wishes, with named sockets, shared outputs and devices that are both a source and an output. No later wish was preferred in a tie, and no reason blamed sockets or adapters where more cables would do. Four blamed sockets where more adapters would do, as in question 1. One of those said "every suitable in socket is taken", so that question covers this reason too.
- About 700 jobs of up to 100 wishes, with up to 30 places, loops among the distances, nine kinds of cable and 24 models of adapter. None crashed, but some were slow, which led to bug 3. In 225 more with no stock, no adapter fed nothing, or stood where one cable would do.
- Odd ways to write a length, huge counts, and names with markup, emoji or invisible characters, whose sheets were all well-formed XML. One sheet with Cyrillic and Hebrew names was looked at in a browser.
- `-o` naming a pipe, a folder, a dangling link or standard output, six runs saving one file at once, a job given twice over or in UTF-16, and a job cut short.

### Bug 3: with stock, a dozen of each adapter can take over a minute, and so can a crate with no couplers
This is bug 1's symptom on other crates. Mending that job's 50 couplers may not be enough, so try these too.

**A dozen of each:**

    cable HDMI/digital: picture+sound, 15 m
    cable DVI/digital: picture, 5 m
    cable BNC/SDI: picture+sound, 100 m
    stock HDMI/digital: 10 x 1 m, 10 x 2 m, 10 x 3 m, 10 x 5 m, 10 x 10 m
    stock DVI/digital: 10 x 1 m, 10 x 2 m, 10 x 3 m, 10 x 5 m
    stock BNC/SDI: 10 x 1 m, 10 x 5 m, 10 x 10 m, 10 x 25 m, 10 x 50 m
    distance Booth -- Hall: 8 m
    distance Booth -- Garden: 150 m
    device Player: Booth
      out: HDMI/digital
    device Screen: Hall
      in: HDMI/digital
    adapter Repeater: 12
      in: HDMI/digital
      out: HDMI/digital
    adapter HDMI to SDI: 12
      in: HDMI/digital
      out: BNC/SDI
    adapter SDI to HDMI: 12
      in: BNC/SDI
      out: HDMI/digital
    adapter HDMI coupler: 12, passive
      in: HDMI/digital
      out: HDMI/digital
    adapter BNC barrel: 12, passive
      in: BNC/SDI
      out: BNC/SDI
    adapter HDMI to DVI: 12, passive
      in: HDMI/digital
      out: DVI/digital
    adapter DVI to HDMI: 12, passive
      in: DVI/digital
      out: HDMI/digital
    wish Player -> Screen: picture

**No passive adapter at all.** This is README.md's example with 99 of each adapter, as someone might write for "plenty", and 13 lengths of each cable:

    sed -E 's/^(adapter .*): [0-9]+/\1: 99/' examples/pavilion.txt
    for kind in HDMI/digital RJ45/HDBaseT VGA/analog RCA/line XLR/balanced; do
      echo "stock $kind: $(printf '20 x %s m, ' 0.5 1 1.5 2 3 5 7.5 10 15 20 25 30)20 x 50 m"
    done

**Right answer:** one cable for the first job, and all nine wishes for the second, within seconds. README.md says that a job of up to 100 wishes usually takes about five with stock, and up to 15 if some are left over.

**What it did:** it connected every wish, but slowly, with nothing printed meanwhile. Up to four jobs were running at once, on four cores.
- The first job took 79 s. With 10 of each adapter it took 20 s, and with 5 it took 0.2 s.
- The second took 8 minutes. With 50 of each it took 87 s, with 30 it took 35 s, and with 10 it took 3 s. With 99 and no stock lines, it took 1 s.
- Of 102 random jobs with 10 to 30 places and at most 12 of any adapter, 15 took over 20 s, and 8 of those over a minute. All 15 had stock. One of 12 wishes took 141 s.

### For the owner to decide
5. **A job with no wishes counts as a success.** Cut examples/pavilion.txt off before its first wish, and the program says "0 of 0 wishes connected", exits with 0, and replaces the drawing that `-o` names with an empty sheet. Should a job with no wishes be refused?
6. **Is a fifth to a third slower still "as quickly", in rule 11?** The 131 jobs with no stock or passive adapter took 177 s in all, against 136 s before there was stock. Twenty of them, run one at a time, took 17.9 s of processor time against 14.8 s, and none lost more than about a second. Slack made no difference that I could measure (rule 12).

## Since then
The ticket "A full crate takes minutes, and four more faults" mended bugs 1 to 3, and changed the program for questions 2, 3 and 5. The owner settled questions 1, 4 and 6 with no change.
