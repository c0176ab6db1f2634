# Reviews

## 2027-01-08, of 5b0e871
Tried through the built server, with nothing wrong found:
- 40,000 random scenes with odd sizes, clipped or dead channels, `drift` and `mask` lines. Each
  ended with `done`. In 8,000 of them, changing what the listed channels held, and adding a `mask`
  line after the last row, changed no reply.
- 2,000 lone pulses, also across boundaries and changes of list. Each gave one right candidate.
- Bad and huge `mask` lines, streams cut short, and 12 clients at once with different blocks.
- 8192 channels with 4096 trials (18 s for 6200 rows), and heavy interference in 4096 channels.

Unless it says otherwise, a scene below has 4096 rows of 256 channels from 1500 to 1000 MHz, normal
noise of 12 around 96, the trials 0, 4, … 996 and default settings. A burst is given as (time,
delay, rows, height), and its height is added in every channel unless some are named. Counts are of
draws of the noise.

### Bugs, worst first
1. **Whole-band bursts within the limits hide a pulse that's clear of them.**
   - Input: a pulse (1050, 160, 16, 2.5), which ends at row 1226, and three bursts (1300, 0, 160, 8),
     (1490, 0, 160, 8) and (1680, 0, 160, 8).
   - Right: the pulse at about strength 13, as it is alone in 20 of 20, and `interference`. Each
     burst is under 256 rows and together they fill 480 of 1024, so NOTES.md's rules 5 and 7 apply.
   - Got: no pulse, in 20 of 20, and no warning. The same with heights of 4 and 20. In one draw the
     only line was `interference time=1490 width=160 delay=0 strength=12.95`, where one such burst
     alone has 136. With height 4, no candidate at all was sent in 19 of 20. README.md admits to
     that silence, as 1 in 300 scenes, but not to the lost pulse. With `drift` the pulse is found.
2. **A bright pulse hides a fainter one that it doesn't touch.**
   - Input: pulses (1100, 300, 32, 1.6) and (1650, 300, 32, 30). They share no row.
   - Right: two `pulse` lines (rule 6). The first has about strength 12, and is found in 20 of 20
     when it's alone, or when the bright one is at 2100, in the next stretch.
   - Got: only the bright one, in 20 of 20, with or without `drift`, and no `crowded` line. The same
     for (1100, 400, 16, 1.9), of strength 10, with (1600, 400, 16, 48).
3. **Without `drift`, a dropout in part of the band makes false candidates and hides a pulse.**
   - Input: a pulse (1100, 200, 4, 7.5), and zeros in channels 0 to 63 for rows 1700 to 1799, as
     lost packets would leave.
   - Right: just the pulse, at about strength 19, since nothing else rises. That's the reply with
     `drift`, or if all 256 channels drop out. Rule 7 names only the whole band, but no owner would
     want plain noise sent as bursts in place of a pulse.
   - Got: the pulse was lost in 20 of 20, with no warning. Plain noise was sent as `interference`,
     such as `time=1123 width=256 delay=0 strength=33.26`, and in 2 of 20 also as a false `pulse`.
   - A rise hides pulses too. With (1800, 0, 200, 12) in channels 0 to 191, the pulse (1100, 400,
     16, 2.5), of strength 13, was lost in 20 of 20. With that rise in all channels it never was.
4. **With `drift`, a strong, sudden burst in half of the band is often called a pulse.**
   - Input: `"drift":true`, and only the burst (1800, 0, 100, 6) in channels 0 to 127.
   - Right: `interference`, or nothing if it's too faint to tell from wandering (rule 5). Without
     `drift` it's `interference` in 100 of 100, at about strength 36. It's neither the narrow burst
     nor the faint one that README.md warns of.
   - Got: in 28 of 100, a false pulse such as `pulse time=1807 width=64 delay=184 strength=13.72`,
     in place of the interference. With 200 rows it was 25 of 100.
5. **Values where a train crosses a burst can count in two sums.**
   - Input: 3072 rows of 32 channels that all hold 100, and the one trial 400. A burst (500, 0, 64,
     6), and seven pulses (300, 400, 2, 30), (309, …), … (354, …).
   - Right: each value counts toward one sum at most (NOTES.md, "Where two candidates' sweeps
     cross"). With the scene 200 rows earlier or 100 later, the interference has `sum=1745664`.
   - Got: `sum=1814784`, with the pulses' sums unchanged. The eight sums total 3,323,904, but the
     whole stream holds only 3,293,184 above its baseline.

### Gaps for the owner to decide
README.md or NOTES.md names each of these, or leaves it open. Only the last gives a warning.
- **A train can wipe out a burst that it crosses** (NOTES.md's open question). The burst (1500, 0,
  32, 6) has strength 46. Under 50 pulses (1100, 400, 2, 30), 10 rows apart, it wasn't sent at all,
  in 20 of 20. Should it be?
- **A pulse that crosses a dropout is charged for it.** With zeros in all channels for rows 1300 to
  1315, the pulse (1100, 400, 4, 5), of strength 13, was lost in 20 of 20, with or without `drift`.
  Rule 7 covers only a pulse that's clear of a dip. Should it lose just those rows, as in a rise?
- **With `drift`, a level that moves unevenly gives false pulses.** If channels 0 to 127 hold zeros
  from row 1500 on, it gave some in 20 of 20, one of strength 113. So did a lasting step of 24 in
  channels 100 to 115. Does rule 8's "step that stays" cover these?
- **With `drift`, a step near an end of the stream hides a pulse.** A step of 12 at row 3900 hid
  (3950, 100, 4, 7.5) in 20 of 20.
- **A dip of over half a stretch is taken for the normal level.** (1400, 0, 600, -12) hid (1100, 200,
  4, 7.5), and the plain rows were sent as interference, in 20 of 20.
- **A stronger pulse can take a faint one that it crosses.** (1150, 300, 64, 5) hid (1100, 400, 4,
  5) in 20 of 20.
- **A pulse with a short delay merges with nearby interference.** Beside (1522, 0, 8, 3.8), the
  pulse (1500, 12, 8, 4), of strength 15, came with its own time and delay in only 10 of 20.
- **A narrow local burst is called a pulse.** (1500, 0, 8, 100) in channels 100 to 103 was, in 13
  of 20.
- **Unaveraged power gives false pulses.** It gave one in 8192 rows of 4096 channels.
- **With thousands of trials, a bright pulse crowds out a faint one.** With the trials 0 to 4095,
  (1500, 400, 8, 150) hid (1100, 200, 1, 8) in 4 of 4. `crowded` was sent.

## 2027-01-08, second review, of af091e4
This one varied the settings and the kind of data. Scenes and bursts are written as above. Tried
through the built server, with nothing wrong found but what's listed below:
- About 22,000 random scenes, with `max_width` from 1 to 256, five bands and 8 to 256 channels:
  pulses on boundaries, beside rises and dips, across bursts, in trains, and under wandering or
  steps, and bursts at the stream's ends or at a change of list. In 1,000 of them, a jammed channel
  gave the very same replies as a listed one.
- Data of 1, 2 and 4 bits, clipped noise, and uneven bandpasses with dropouts and saturation. Pulses
  that are scattered, scintillating, in part of the band or between trials. Streams of 1 to 300 rows.
- Odd JSON, CRLF, half-closed connections, and clients that took two minutes over 2200 rows.
- Heavy interference in large searches. Delays up to 65,472 in 970 channels took 44 s for 70,000
  rows. 4096 channels with 4096 trials took 57 s for 12,288 rows, and the most memory, 438 MB.

### Bugs, worst first
1. **One whole-band burst gets a distant pulse sent as interference.**
   - Input: the trials 0, 1, … 999, the burst (1100, 0, 256, 60) and the pulse (1800, 80, 4, 15).
     They're 444 rows apart.
   - Right: `pulse time=1800 width=4 delay=80`, at about strength 40, as it is alone in 20 of 20.
     The burst is within rule 7's limits. README.md says that when interference fills the quotas,
     the stretch is searched again without it.
   - Got: in 16 of 20, no `pulse`, but a line such as `interference time=1802 width=78 delay=0
     strength=8.21`. `crowded` was sent, but that warns only of a faint pulse, and is also sent when
     the pulse is found.
   - The same for (1100, 0, 200, 30) with (1800, 20, 4, 7.5), in 19 of 20. With `drift`, the first
     input was right, but (1800, 8, 2, 20), of strength 37, was lost beside that burst in 19 of 20.
   - With the usual 250 trials the first input was right. But with those, `"max_width":256` and
     8192 rows, (1100, 0, 800, 60) did the same to (3000, 80, 4, 15) in 17 of 20.
2. **With `drift`, a bright pulse near the stream's start makes up interference before it.**
   - Input: `"drift":true`, a band from 1600 to 400 MHz, and only the pulse (80, 200, 32, 30).
   - Right: one `pulse` line (rule 6). The level is steady, and rows 0 to 79 hold only noise, so
     it isn't the step near an end that README.md warns of.
   - Got: in 15 of 100, also a line such as `interference time=0 width=70 delay=0 strength=70.37`,
     with no warning. In 64 channels, with the pulse at time 44, it was 22 of 100, and none without
     `drift` or at time 1500. From 1500 to 1000 MHz it's much rarer.

### Gaps for the owner to decide
These follow from what README.md or NOTES.md says. Only the first shows in the other replies.
- **If over half of the band is switched off but still flickers, all the good channels are masked.**
  With noise of 0.5 around 2 in channels 120 to 255, the `mask` line named 0 to 119, and the pulse
  (1500, 400, 4, 10) in those was lost in 20 of 20. With a constant 2 it had strength 18. Should
  such channels count as dead?
- **A burst in one channel can be too weak to mask, and still be called a pulse.** In 64 channels,
  (1500, 0, 20, 150) in channel 30 was, in 20 of 20, such as `time=1213 width=16 delay=868`. In 256
  channels, 50 such rows in channel 100 were in 9 of 20.
- **Near an end of the stream, one bad byte is a pulse,** since a sweep that's cut off can have just
  one channel. (3, 0, 1, 150) in channel 255 gave `time=-497 width=1 delay=500`, at about strength
  13, in 20 of 20. At row 100 it gave nothing. Should a sweep need some share of the band?
- **Averaging two samples isn't enough in few channels,** though README.md asks for no more. Such
  noise gave 62 false pulses in 20 draws of 4 channels, and 2 in 20 draws of 16.
- **A bright pulse beyond the longest trial gets a wrong delay, and sometimes two lines.** (1500,
  1300, 4, 150) gave 25 `pulse` lines in 20 draws, such as `time=1503 width=64 delay=996`.
