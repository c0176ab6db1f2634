# Straightening Pulsar Sweeps

This is a TCP server that searches the stream from a radio telescope for brief pulses from space.

A pulse from a distant star reaches low frequencies later than high ones, so it sweeps down the
band. You list the delays to try, and stream rows of channel strengths. The server masks the noisy
channels, shifts and sums the rest for each trial delay, and sends one candidate for each pulse. A
burst that arrives in all channels at once is local, and is labeled as interference.

## Running a search
Build the server and start it. It has no sign-in, so listen only where your own clients can reach
it.

    stet build
    tmp/main --listen 127.0.0.1:9000

In another terminal, run `python3 examples/demo.py`. That's a short client, which you can copy. It
streams a pulse, a spark that crosses it and a jammed channel, and prints the replies:

    ready trials=51 stretch=1024
    mask from=0 channels=20
    searched before=266
    pulse time=900 width=4 delay=300 strength=18.73 sum=176043
    interference time=1050 width=2 delay=0 strength=144.48 sum=957444
    searched before=1290
    searched before=2314
    done rows=4000

The server has masked channel 20, and found a pulse that begins at row 900 and reaches the bottom of
the band 300 rows later. It has labeled the spark as interference.

## The protocol
One connection is one search. Times, widths and delays are whole numbers of rows, and rows and
channels are numbered from 0. Read the replies while you send.

1. Send a line with `search`, a space and the settings in JSON, such as
   `search {"channels":64,"top_mhz":1500,"bottom_mhz":1000,"delays":[100,200,300]}`.
2. Send any number of blocks. Each is a line `rows COUNT` (up to a billion) and then that many rows.
   A row has one unsigned byte for each channel, from the highest frequency to the lowest.
3. Send a line `end`.

| Setting | Default | Meaning |
|-|-|-|
| `channels` | | There are 2 to 8192, evenly spaced. |
| `top_mhz`, `bottom_mhz` | | These are the centers of the first and last channels, from 1 to 1000000. |
| `delays` | | There are 1 to 4096 trials, each from 0 to 65535. A delay is how much later a pulse reaches the last channel than the first. The trial 0 is always added. |
| `mask` | `[]` | These channels are masked, whatever they hold. |
| `max_width` | 64 | This is the widest pulse to try. It's a power of two, up to 256. |
| `threshold` | 7 | A candidate has at least this strength. It can be 5 or more. |
| `noisy_factor` | 3 | A channel is masked if it's this many times noisier than the others. It can be 1.5 or more. |
| `drift` | `false` | If it's true, the server follows the whole band's level and takes its wandering out. |

For a dispersion measure DM, the delay is 4148.808 × DM × (1/bottom_mhz² − 1/top_mhz²) seconds,
divided by the time of a row.

The server works on a *stretch* of 16 × `max_width` rows at a time, and at least 256, and answers
for one once the next has arrived. It refuses a search if `channels` × (longest delay + 3 × stretch)
is over 2²⁶.

**Turn `drift` on if your receiver's level moves within a stretch,** as it does when it warms or
hums. The sign of that is many wide `interference` lines. Leave it off in a steady band, since it
costs some of a pulse with a short delay, and takes faint interference for the level.

| Reply | Meaning |
|-|-|
| `ready trials= stretch=` | The search has begun. |
| `pulse time= width= delay= strength= sum=` | This is a candidate. `time` is where it begins in the top channel, `delay` is its best trial, and `strength` is in standard deviations of the noise. `sum` is its total above the channels' baselines, and with `drift` above the level too, in 128ths. It leaves out any values that a stronger burst or a train's pulse took. |
| `interference …` | This is a candidate whose best delay is no more than half its width. Its `width` can be any number up to 4 × `max_width`. |
| `mask from= channels=` | From that row on, these channels are masked. |
| `searched before=` | Every candidate with an earlier time has been sent. |
| `crowded from= dropped=` | That stretch had too many detections, and some were dropped. A faint pulse that hadn't been sent yet may be missing or mismeasured. A stretch can have two of these lines. |
| `done rows=` | The search is complete, and the connection closes. Without this line, it wasn't complete. |
| `error REASON` | The search is over, and the connection closes. |

### Changing the mask
Wherever `rows` or `end` may come, you can send a line such as `mask [20,21]`. The sweeps that are
in progress carry on.
- It replaces your whole list, including the one from the settings, so `mask []` clears it. A
  channel that comes off the list is searched again, unless the server masks it for its own reasons.
- It takes effect at the first stretch of which you haven't yet sent a row. With stretches of 1024,
  that's row 2048 if you've sent 1025 to 2048 rows. Of several for the same row, the last counts. If
  the stream never has that row, it changes nothing.
- It has no reply of its own. The usual `mask from=` line reports any change in the masked channels.
- The list can be in any order and have repeats. A bad one ends the search with an `error` that
  names `mask`.

## What's proved
These hold for any settings, any stream and any changes of list, unless the search panics or is
interrupted. A panic ends only that connection. The connection is proved to give the search each
block's bytes and each list, and to pass on all that it returns.

A *sweep* is one time, trial and width, and a *detection* is a sweep that reaches the threshold.
Detections take turns to take their values, and one is *accepted* if what's left for it still
reaches the threshold. An accepted detection isn't always sent.

- **Blocks don't matter.** The replies depend only on the settings, the stream's bytes, and the
  lists and how much of the stream came before each.
- **Masked channels add nothing** to any sum or to its noise. They're exactly the ones that the
  `mask` replies name, and they include every channel on the list that's in effect.
- **Values are exact.** Each unmasked value is 128 times its byte, less its channel's baseline for
  that stretch. With `drift`, the live channels also lose one level that's the same along the row.
- **Sums are exact.** A candidate reaches the threshold, and its `sum` is exactly the values along
  its sweep, except for any that an accepted detection took first. Its noise is the total of those
  channels' variances, over the rows that the stream has.
- **The search is the one that you asked for.** Every time is searched at each of your trials and 0,
  and at each power of two up to `max_width`. A candidate has one of those trials. A pulse is never
  wider than `max_width`, nor interference than four times that.
- **Boundaries lose nothing.** A burst's *strongest trial* is sent with its whole sum, wherever it
  falls among the blocks and stretches. After `end`, none is left unsent.
- **A strongest trial with no delay is labeled as interference.**
- **No burst is sent twice,** in that no two candidates *run alongside* each other.
- **Candidates come in order of time,** and none has a time before an earlier `searched` line.
- **Nothing is dropped for lack of room without a `crowded` line.** That goes for each detection
  that's the best time for its trial and width. It can still lose its values to others.

Two sweeps *run alongside* each other if, at both ends of the band, the gap between them is at most
their two widths plus two rows. Only the first `max_width` rows of each count, and a pulse never
runs alongside stronger interference with under half its delay.

A detection is a *strongest trial* if all of these hold:
- Its width is a power of two up to `max_width`, and no overlapping time is better at that trial and
  width.
- It's stronger than every other accepted detection that crosses it (margin included), runs
  alongside it, or is interference no further away than it is wide. A tie goes to the shorter delay.
- None of those is a *sharper pulse*, at most an eighth as wide and at least twice as high, from a
  *train* that's at least as strong as itself. A sweep is only taken for a train if three or more
  separate, sharper pulses reach the threshold and make up half its sum. With `drift`, any share
  will do if one of them is at most a 32nd as wide, and either there are eight or that one begins
  before the stream. The height of a pulse that begins there is then its sum over its variance.
- It has no delay, or it ends in a stretch that isn't reported as `crowded`.

**The proofs don't say that a real pulse is found, or that a candidate is real.** They take the
server's shifts, baselines, variances, levels, formula for strength and choice of noisy and live
channels as given. Nor do they cover a burst that has no strongest trial, such as most interference
that's over 8 rows wide, though its sum is exact if it's sent. And they don't say that a value
counts toward only one candidate. Where a train crosses another burst, it can count toward two.

## What's only tested
The tests cover some scenes of each of these. NOTES.md has the exact rules.
- A real pulse gives one candidate with its true time, width and delay, also in a close train or
  across interference, and normal noise gives none.
- The shifts, baselines, variances and strengths are right. One test works a pulse's whole line out
  from the bytes, and shares no code with the server.
- The noisy channels are the ones that get masked, and masking doesn't cost a pulse on a boundary.
  A list masks nothing before its row, and what a channel holds while it's listed changes no reply.
- A pulse keeps its strength, to within a tenth, beside a bright pulse, a rise or a dip that it
  doesn't touch. A rise in the whole band is sent as interference, and a dip isn't sent.
- With `drift`, a wandering level makes no false pulse, and a pulse whose delay is at least 20
  widths keeps its strength. Sudden bursts are still sent as interference, and masked and dead
  channels have no say in the level. A pulsar that turns on or off gives just its pulses.
- The commands are read and the replies are written correctly, and `crowded` and `searched` come
  when they should. Several clients at once, shutdown and the largest sizes all work.

## Limits
The likeliest come first. The figures were measured by hand, mostly in 256 channels from 1500 to
1000 MHz. The server only warns of the last.

1. **A local burst in a small part of the band is usually called a pulse,** at almost any delay. A
   burst in one channel that's too weak to mask can be called one too, and so can one bad byte near
   an end of the stream. List any such channels in `mask`.
2. **Skewed noise gives false pulses.** Average at least two samples in each value. That isn't
   enough in 4 or 16 channels, so average more in a small band.
3. **A pulse beyond the longest trial gets a wrong delay,** and sometimes two lines.
4. **A wide pulse adds to the noise,** unless it's at least twice as high as a channel's noise. One
   as wide as `max_width` loses about a sixteenth of its strength, and costs others in its stretch a
   little. A pulse or a local signal that's on for over an eighth of a stretch can get its channels
   masked, so raise `max_width` for broad pulses.
5. **A pulse loses what it crosses.** A stronger pulse or a burst takes the values there, and a dip
   counts against it. What's left can be lost, sent as interference or given a wrong delay. With
   `drift`, that happened in about 8 of 100 scenes of a pulse across a dip or lost packets.
6. **Rises and dips have to be brief.** Each may last 4 × `max_width` rows, and together they must
   fill under half of a stretch. A longer rise is sent in parts. From half on, or a little under if
   they're faint, the server can't tell which level is normal, so it loses pulses and sends false
   lines. Raise `max_width` if your interference lasts that long.
7. **With `drift`, a pulse with a short delay loses strength.** A faint, wide one keeps about 0.95
   at a delay of 20 widths, 0.85 at 5 and 0.6 at 2, and can be lost at 1. Under about 5 widths, a
   burst in its stretch can also make it a third stronger or weaker.
8. **A short delay is hard to tell from none.** A pulse whose delay is only a few widths can be
   merged with interference that's near it, and about 1 in 300 faint or fading bursts is called a
   pulse.
9. **With `drift`, the level has to move evenly and slowly.** It may change by a hundredth of a
   channel's noise in a row, and beyond twice that it's sent as interference and hides pulses. If it
   moves more in part of the band, it makes false pulses. Lasting zeros in half of the band give
   false lines. So, now and then, does taking half of the band off the list for a short last
   stretch.
10. **With `drift`, steps and dips can mislead.** A step within 4 × `max_width` rows of an end of
    the stream can hide a pulse between it and that end. A few in 100 dips that fade, flicker, come
    close together or cover just part of the band give a false line. A burst in part of the band
    that's only just strong enough to be seen is called a pulse about 1 time in 20.
11. **A close train needs a trial at its own delay,** or its pulses can be merged or sent as
    interference. Without `drift`, one-row pulses can also be sent as interference if their delay is
    over half of a stretch. With it, in 64 channels or fewer, faint ones can be taken for noise. A
    long train can also wipe out a burst that it crosses.
12. **If over half of the band is switched off but flickers, the good channels are masked.** Listing
    the others avoids that. A channel that comes off the list for only the last ten rows or so can
    also seem noisy by chance.
13. **With thousands of trials, a bright burst can crowd out a faint pulse that's near it.** The
    server then sends `crowded`.

## Speed and memory
On four cores, 1024 channels and 1000 trials run at about 19,000 rows a second, and 4096 channels at
about 4,300. Heavy interference, or a bright pulse in every stretch, makes that several times
slower. With `drift`, such a stretch takes up to a third longer again with 1000 trials, and up to
three times as long with 4096. Plain noise runs at least three quarters as fast with `drift` as
without, given ten trials or more. The largest search takes under 512 MB, and the server accepts one
connection for about each GB of memory.

## Finding your way in the code
A stream goes through these modules of src/, each of which begins by saying what it's for.
1. **talk** speaks the protocol, and **search** runs the other steps on all cores.
2. **cutter** cuts the stream into stretches, so nothing after it sees the client's blocks.
   **lists** says which list goes with each, and **ending** prepares a short last one.
3. **stretch** masks the noisy channels and subtracts the others' baselines, with **noise** and
   **trail**. **band** says what isn't noise, from the rises and dips that **totals** finds and the
   pulses that **bright** finds.
4. With `drift`, **drift** and **leveled** do that measuring without the band's level, which
   **gauge**, **trace** and **level** follow. **swept**, **dim** and **uneven** keep pulsars, bright
   pulses and partial bursts out of it, by changing a **cover**.
5. **sums** adds the **history** along each sweep, with the shifts from **plan**, and **detect**
   tries each width.
6. **group** turns the detections into candidates, with **shadows**, **trains** and **undelayed**.
   **again** searches once more without the interference.

**promises** states what's proved, in the terms of **signal** and **replay**, and the lemmas are in
src/proofs/. The tests are the .tests files in src/, and the scripts in test/ that run the built
server. Both make their observations with test/sky.stet. Before you commit, run
`stet prove --thorough` and `stet test --thorough --scripts`. slow/largest.stet is run by hand.
