# Notes

## Open questions
- Does a length limit start again after a passive adapter, such as an HDMI to DVI plug? The spec limits each cable, so here it starts again after every adapter.

## Rules that must always hold
1. Every cable joins an out socket to an in socket with the same connector and the same signal.
2. No cable is longer than the limit that I gave for its type, and each is long enough to reach.
3. No socket takes two plugs.
4. The drawing never uses more of an adapter than the crate holds.
5. Each wish either has unbroken cables from its source to its output, which carry the picture or the sound that I asked for, or is listed as not connected.
