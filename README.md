# Straightening Pulsar Sweeps

A TCP server that searches streaming radio channels for brief pulses from space. A client lists the
trial delays to test and streams rows of channel strengths. The server masks noisy channels, shifts
and sums the rest for each trial, and returns one candidate for each pulse, with local interference
labeled as such.

    stet build
    tmp/main --listen 127.0.0.1:9000

There's no sign-in, so listen only where your own clients can reach it. In another terminal,
`python3 examples/demo.py` streams a pulse, a spark that crosses it, and a jammed channel:

    ready trials=51 stretch=1024
    mask from=0 channels=20
    searched before=266
    pulse time=900 width=4 delay=300 strength=18.73 sum=176043
    interference time=1050 width=2 delay=0 strength=144.48 sum=957444
    searched before=1290
    searched before=2314
    done rows=4000

## The protocol
One connection is one search. Times, widths and delays are counted in rows, and rows and channels
are numbered from 0. Read the replies while you send.

1. Send a line with `search`, a space, and the settings in JSON.
2. Send any number of blocks. Each is a line `rows COUNT` (up to a billion) and then that many rows.
   A row has one unsigned byte for each channel, from the highest frequency to the lowest.
3. Send a line `end`.

Wherever `rows` or `end` may come, you can also send a line such as `mask [20,21]`. See "Changing
the mask".

| Setting | Default | Meaning |
|-|-|-|
| `channels` | | 2 to 8192, evenly spaced |
| `top_mhz`, `bottom_mhz` | | The centers of the first and last channels, from 1 to 1000000 |
| `delays` | | 1 to 4096 trials, each from 0 to 65535: how much later a pulse reaches the last channel than the first. The trial 0 is always added |
| `mask` | `[]` | Channels to mask, whatever they hold, until a `mask` line replaces the list |
| `max_width` | 64 | The widest pulse to try: a power of two, up to 256 |
| `threshold` | 7 | The least strength of a candidate, from 5 up |
| `noisy_factor` | 3 | How many times noisier than the others a channel has to be to get masked, from 1.5 up |
| `drift` | `false` | Whether to follow the whole band's level, and take its wandering out |

For a dispersion measure DM, the delay is 4148.808 × DM × (1/bottom_mhz² − 1/top_mhz²) seconds,
divided by the time of a row. The server works on a *stretch* of 16 × `max_width` rows at a time,
and at least 256, and answers for one once the next has arrived. It refuses a search if `channels` ×
(longest delay + 3 × stretch) is over 2²⁶.

**Average at least two samples in each value.** Unaveraged power gives false pulses.

| Reply | Meaning |
|-|-|
| `ready trials= stretch=` | The search has begun |
| `pulse time= width= delay= strength= sum=` | A candidate. `time` is where it begins in the top channel, `delay` is its best trial, and `strength` is in standard deviations of the noise. `sum` is its exact total above the channels' baselines, and with `drift` above the level too, in 128ths, less any values that a stronger burst or a train's pulse took. Candidates come in order of time |
| `interference …` | The same, for a burst whose best delay is 0, or no more than half its width. Its `width` can be any number up to 4 × `max_width` |
| `mask from= channels=` | From that row on, these channels are masked |
| `searched before=` | Every candidate with an earlier time has been sent |
| `crowded from= dropped=` | There were too many detections in that stretch, and some were dropped. A faint pulse that hadn't been sent yet may be missing or mismeasured. A stretch can have two of these lines |
| `done rows=` | The search is complete, and the connection closes. Without this line, it wasn't |
| `error REASON` | The search is over, and the connection closes |

## Changing the mask
Send a line with `mask`, a space and a JSON list of channels. It works with and without `drift`, and
the sweeps that are in progress carry on.
- **It replaces your whole list,** including the one from the settings. `mask []` clears it.
- **It takes effect at the first stretch of which you haven't yet sent a row.** With stretches of
  1024, that's row 2048 if you've sent 1025 to 2048 rows. Of several for the same row, the last
  counts. If the stream never has that row, it changes nothing.
- A channel that comes off the list is searched again from that row on, unless the server masks it
  for its own reasons. What it held while it was listed has no say in that, or in any other reply.
  So if the stream ends soon after, it's measured on just those few rows, and with about ten or
  fewer it can seem noisy by chance.
- It has no reply of its own. The usual `mask from=` line reports it when that stretch is searched,
  if the masked channels change.
- It takes any list that the setting does, in any order and with repeats. Anything else ends the
  search with an `error` that names `mask`.

## Rises and dips
**The limit is 4 × `max_width` rows,** and together they must fill under half of a stretch. Where
all or part of the band rises or dips within that limit, as it does when packets are lost:
- A pulse that's clear of those rows keeps its strength, to within a tenth, and the noise around
  them gives no candidates. A dip is no candidate itself. But a channel can still be masked for it,
  and the pulse then goes without that channel.
- A rise gives one or more `interference` lines and no `pulse`, or nothing if no `max_width` rows of
  it reach the threshold. One in a small part of the band may be called a pulse.
- A pulse that crosses a rise loses only those rows, and one to three on each side. If the rise
  fades in or out, its tails count as its rows.

**One that's under 5 deviations is left in the noise.** That's its total over all of its rows and
the whole band, so a narrow one has to be higher or longer. It changes a pulse's strength by at most
about 0.7, though several can add up.

**Beyond the limit,** a rise is sent as several lines, or as one for just a part. Baselines still
hold while the rises and dips fill less than half of a stretch, or of a shorter stream. From half
on, the server can't tell which level is normal, and nothing warns of that. Pulses in that stretch
can then be lost, and the normal rows can be sent as interference or as false pulses. Raise
`max_width` if your interference lasts that long.

## A bright pulse beside a faint one
**A pulse that's at least twice as high as a channel's noise is left out of the noise.** A fainter
one that it doesn't touch keeps its strength, to within a tenth, with and without `drift`.

**A lower one raises the baselines, in whole or in part.** It typically costs a pulse in the same
stretch its own strength × √(its width × that pulse's width) / the stretch's rows, and at worst
about twice that. So one of strength 60 costs about 2 if both are 32 rows wide, in stretches of
1024. The cost is greatest where it's about as high as the noise, and is nearly gone at one and a
half times that. In 256 channels, the most that was seen was 4 for two pulses of 32 rows, and 11 for
two of 64. With `drift` it's half as much or less.

## A level that wanders
**Turn `drift` on if your receiver's level moves within a stretch,** as it does when it warms or
hums. The sign of that is many wide `interference` lines. Leave it off in a steady band, since it
costs some of a pulse with a short delay, and faint interference.

A level *wanders* if it adds the same to every live channel, and changes in each row by at most a
hundredth of a channel's noise. With `drift`, the server reads the level from the live, unmasked
channels, and takes it from each of them as one whole number of 128ths a row. It also follows a step
that stays. Noise is measured, and masks are chosen, without the level.

**What's sudden is interference, and what's gradual is the level.** A rise is sudden if it's clearly
more than wandering and noise could make in the rows that it takes. In 256 channels, a jump of a
third of a channel's noise nearly always is, and one of a sixth seldom is. It takes half while the
level moves at its fastest, and eight times the channels halve all that. Sudden bursts and dips of
up to 4 × `max_width` rows are left in, and treated as "Rises and dips" says. Of a sudden rise that
lasts longer, or fades slowly, only the first 8 rows are sent, and only if it's twice that high.

**A sudden burst in part of the band is left in too,** if that part is about 9 deviations from the
rest over `max_width` rows. In half of 256 channels that takes a sixth of a channel's noise, and a
quarter is nearly always enough. A fainter one is taken for the level, and gives nothing. Right at
that limit, about 1 in 20 is called a pulse.

**A pulse adds a little to the level, and loses that much.** This is the share of its steady
strength that a pulse of strength 20 typically keeps, in 256 channels from 1500 to 1000 MHz. A
brighter one keeps more.

| Delay, in widths | Width 1 | Width 4 | Width 16 | Width 64 |
|-|-|-|-|-|
| 20 | 0.98 | 0.96 | 0.96 | |
| 10 | 0.99 | 0.93 | 0.92 | 0.95 |
| 5 | 1.00 | 0.88 | 0.83 | 0.85 |
| 2 | 1.00 | 0.7 to 1 | 0.62 | 0.61 |
| 1 | 1.00 | 0.6 to 1 | 0.39, or lost | Lost |

What counts is how much of the live band a pulse lights at once. So at 20 widths it keeps about 0.89
if half of the band is masked, or in a band from 1600 to 400 MHz, and a wide one can keep as little
in under 8 channels.

**A pulsar may turn on and off anywhere.** You get one `pulse` for each turn and nothing else, and a
pulse that's clear of its rows keeps its strength, to within a tenth. That's for any brightness, if
its pulses are within `max_width`, are on for at most an eighth of the time, and have a delay of at
least 20 widths. Its turns are left out of the level and the noise, for up to four pulsars in a
stretch. Those under about twice the threshold stay in, and each loses the share of the time that
they're on.

**If the level moves faster,** twice the limit usually does no harm. Beyond that, its rises are sent
as `interference`, the pulses in them are lost, and a few false ones can appear.

**If it moves unevenly,** only the average is taken out, and the rest can make false pulses, with no
warning. With a swing as high as the noise in 3000 rows, a tenth more in half of the band gave none,
and three tenths more gave about one in every stretch.

With `drift`, these also go wrong now and then:
- A step within 4 × `max_width` rows of the stream's start or end looks like a burst or a dip that's
  cut off, and can hide a pulse between it and that end. So can the start of a slow fade.
- A few in 100 dips that fade or flicker give an `interference` line, and about 1 in 100 dips in
  just part of the band gives a false candidate.
- While the level moves at its fastest, the gap between two close dips can be sent as interference.
  That was about 4 in 100 scenes of several rises and dips.
- A wide pulse whose delay is under about 5 widths can come out a third stronger or weaker, if a
  burst shares its stretch. That was about 2 in 100 such scenes. Beside a pulsar, one of 5 widths
  was once a seventh too strong.
- In 64 channels or fewer, a faint pulsar whose pulses are one row wide, and that's on all through a
  stretch, can be taken for noise. Its turns then lose up to half of their strength, and may be
  missed.

## How it searches
- **cutter.stet** cuts the stream into stretches, so nothing after it sees the client's blocks.
  **lists.stet** says which of the client's lists goes with each, and **ending.stet** keeps listed
  values out of the rows that a short last stretch is measured on.
- **noise.stet** and **stretch.stet** measure each channel in each stretch, mask the noisy ones and
  subtract the others' baselines. **band.stet** says what to leave out of that: the rows in which
  **totals.stet** finds a rise or a dip, and the values that **bright.stet** finds in a bright
  pulse. **trail.stet** follows a burst across a boundary before it's masked. **history.stet** keeps
  as many stretches as a sweep can span.
- With `drift`, **drift.stet** does that measuring without the band's level. **gauge.stet** reads
  the level in each row, **trace.stet** smooths it and finds its jumps, and **level.stet** tells the
  bursts among those from the steps. **uneven.stet** keeps a burst in just part of the band out of
  those readings, and **swept.stet** finds a pulsar's turns, to keep them out of both the readings
  and the noise.
- **sums.stet** adds the channels along each sweep, with the shifts from **plan.stet**.
- **detect.stet** tries each width, and **group.stet** turns its detections into candidates,
  once **shadows.stet** has removed those that only cross a stronger one.
  **trains.stet** lets close pulses go before the wide sweep that spans them.
  **undelayed.stet** fits interference to its own rows, with **series.stet**, and **again.stet**
  searches once more without it.
- **search.stet** runs those steps on all cores, and **talk.stet** speaks the protocol.
- **promises.stet** states what's proved, in the terms of **signal.stet** and **replay.stet**. The
  lemmas are in src/proofs/.

On four cores, 1024 channels and 1000 trials run at about 19,000 rows a second, and 4096 channels at
about 4,300. Heavy interference, or a bright pulse in every stretch, makes that several times
slower. With `drift`, such a stretch is also searched for pulsars on one core, which takes up to a
third longer with 1000 trials, and up to three times as long with 4096. Plain noise runs at least
three quarters as fast with `drift` as without, with ten trials or more, and nine tenths with
hundreds. With just two it's about two thirds, and was once two fifths. The largest search takes
under 512 MB, and the server accepts one connection for about each GB of memory.

## What it gets wrong
**A local burst in a small part of the band is usually called a pulse, and at almost any delay.**
Every trial that crosses its channels within about its width fits it equally well, and the noise
in the other channels picks one. So the false delay can reach the burst's width divided by the
share of a sweep that its channels span, which is over 100 times its width for 4 channels of 256.
A burst near the threshold can go a few times further, so this is no hard limit.

Each row here is 100 bursts with no delay and 8 rows wide, in 256 channels from 1500 to 1000 MHz,
with noise of 12 and the trials 0, 4, … 996. The rest were too faint to find.

| Channels | Height | `interference` | `pulse` | Median false delay | Longest |
|-|-|-|-|-|-|
| 0 to 3 | 100 | 3 | 97 | 216 | 964 |
| 100 to 103 | 100 | 8 | 85 | 184 | 732 |
| 100 to 115 | 25 | 12 | 44 | 52 | 200 |
| 100 to 115 | 100 | 41 | 59 | 16 | 60 |
| 100 to 163 | 6 | 7 | 12 | 16 | 88 |
| 100 to 163 | 25 | 100 | 0 | | |
| All | 2 | 70 | 0 | | |

Such a false pulse takes the values along its sweep, so it can cost a real one that it crosses. A
reply doesn't say how much of the band a candidate lit. If you know of such channels, list them in
`mask`.

**A pulse with a short delay can be merged with interference that's near it.** That takes a delay of
no more than a few times its width, and either interference that's hardly stronger than the pulse,
or a gap of only a few rows. With far stronger interference 3 to 40 rows away, about 1 in 1000 such
pulses was lost.

**Faint interference is now and then called a pulse,** with a delay near its width, since noise can
make that the better fit. About 1 in 300 bursts that fade in and out was, and as many close
trains of faint sparks.

**A stronger pulse takes a margin of its width, plus a row, on each side.** So it can cost a faint
pulse that crosses it. And if only a few channels of a spark are left beside a bright pulse, they
can be called a pulse, as any narrow burst can.

**A close train needs a trial at its own delay.** Between two trials its pulses come out wider. So
those of one row in every eight can run alongside each other, and be merged or now and then sent as
interference. With `drift`, in 64 channels, a faint one once gave a line in the noise before it.
Without `drift`, such a train can also be sent as interference if its delay is over about half of a
stretch.

**A pulse that crosses a deep dip is charged for it.** If it's lost that way, what's left of it on
each side can be sent as interference or with a wrong delay. With `drift`, that was about 8 in 100
scenes of a pulse or a pulsar across lost packets or a dip.

**A pulse adds to the noise that it's measured against,** unless it's bright enough to be left out.
One that's as wide as `max_width` loses about a sixteenth of its strength that way. Beside bursts
that fill a third of its stretch or more, it can lose a little over a tenth more.

**Faint bursts that nearly fill half a stretch can be taken for the normal level.** It takes ones
that are hardly over a deviation in each row's total, and was under 1 in 100 scenes of several.

**With thousands of trials, a bright pulse's shadows can fill the trials' quotas,** which `crowded`
reports. So can interference. Each trial still keeps its strongest detection in every few rows, up
to a 32nd of a stretch, so only a faint pulse that's that near the shadows can be lost. After
interference, the stretch is also searched again without it.

**Very skewed noise gives false pulses in a large search,** since its highest values are left out of
the baselines but not the sums. Power that wasn't averaged at all gave 23 in 8192 rows of 4096
channels. Averaging two samples in each value gave none.

**Without `drift`, a level that wanders within a stretch is reported as a burst.** Strength
assumes that noise is independent from row to row and channel to channel.

## What's proved
These hold for any settings, any stream and any changes of list, unless the search panics or is
interrupted. They're claims of `Search.add` and `Search.finish`. The connection is proved to give
the search each block's bytes and each `mask` command's list, and to pass on all that it returns.

A *sweep* is one time, trial and width, and a *detection* is a sweep that reaches the threshold.
Detections take turns to take their values, and one is *accepted* if what's left for it still
reaches the threshold. An accepted detection isn't always sent.

- **Blocks don't matter.** The replies depend only on the settings, the stream's bytes, and the
  lists and how much of the stream came before each.
- **Masks.** The channels that the `mask` replies name for a row are exactly those left out of it.
  They add nothing to any sum or to its noise. They include every channel on the last list that
  came before any of that row's stretch, or else on the one from the settings.
- **Exact values.** Each unmasked value is 128 times its byte, less its channel's baseline for that
  stretch. With `drift`, the live channels also lose one level that's the same all along the row.
- **Exact sums.** A candidate reaches the threshold. Its `sum` is exactly the values along its
  sweep, except for any that an accepted detection took first. Its noise is the total of those
  channels' variances, over the rows that the stream has.
- **Trials and widths.** The trials are those that you asked for, and 0. A candidate has one of
  them. A pulse is never wider than `max_width`, nor interference than four times that.
- **Boundaries.** Every time is searched at every trial, and at each power of two up to `max_width`.
  A burst's *strongest trial* (see below) is sent with its whole sum, wherever it falls among the
  blocks and stretches. After `end`, none is left unsent.
- **Interference.** If a strongest trial has no delay, it's labeled as interference.
- **One candidate for it.** No two candidates *run alongside* each other (see below).
- **Order.** Candidates come in order of time, and none has a time before a `searched` line that
  was already sent.
- **Nothing is dropped for lack of room without a `crowded` line.** That goes for each detection
  that's the best time for its trial and width. It can still lose its values to others, and not be
  sent.

Two sweeps **run alongside** each other if, at both ends of the band, the gap between them is at
most their two widths plus two rows. Only the first `max_width` rows of each count, and a pulse
never runs alongside stronger interference with under half its delay.

A detection is a **strongest trial** if all of these hold:
- Its width is a power of two, and no overlapping time is better at that trial and width.
- It's stronger than every other accepted detection that *meets* it. One meets it if it or its
  margin crosses it, if it runs alongside it, or if it's interference no further away than the
  detection is wide. A tie goes to the shorter delay.
- It gives way to no train. It gives way if it's met by a *sharper pulse*, at most an eighth as wide
  and at least twice as high, from a train that's at least as strong as itself. It's proved that a
  sweep is only taken for a *train* if three or more separate, sharper pulses make up half its sum,
  and each reaches the threshold. So one or two sharper pulses on their own don't count.
  With `drift`, any share of its sum will do if one of them is at most a 32nd as wide, and either
  there are eight or that one begins before the stream. And the height of a pulse that begins before
  the stream is then its sum over its variance, which counts just the values that it has.
- It has no delay, or it ends in a stretch that isn't reported as `crowded`.

### Where the proofs stop
- **They don't say that a real pulse is found, or that a candidate is real.** They take the server's
  own shifts, baselines, variances, levels and formula for strength as given, and its choice of
  noisy and live channels. If those are off, a pulse can be lost or a false one sent, with no
  warning. That does happen: see REVIEWS.md and "What it gets wrong".
- **A burst that has no strongest trial isn't proved to be sent, or rightly labeled.** That leaves
  out:
  - Interference that's fitted better by its own rows than by a power of two, as most that's wider
    than 8 rows is. If it's sent, its sum is exact.
  - A burst that a stronger detection meets, even one that only picks up part of a bright pulse
    elsewhere.
  - A burst that a stronger train's sharper pulses meet. It loses the values that they take, and
    under a long train it may not be sent at all.
- **They don't say that a value counts toward only one candidate.** Where a train crosses another
  burst, it can count toward two.
- **They don't say that the strongest trial has the burst's true delay.**

## What's only tested
The tests cover some scenes of each kind. REVIEWS.md has others in which the server goes wrong.

- The shifts, the baselines, the variances and the strength. One test works a pulse's whole line
  out from the bytes, sharing no code with the server.
- Which channels count as noisy. What a listed channel holds has no say in that, and a loud or
  dead one has none in whether its neighbors burst alone. Nor has a rise or a dip in the whole band.
- That a channel which comes off the list is searched again, that what it held while listed changes
  no reply, and that a list masks nothing before its row, or at all if the stream never has that
  row.
- That masking doesn't cost a pulse on a boundary, in three channels or more.
- "Rises and dips", and that a bright pulse or a crowded trial doesn't cost a pulse that's clear of
  it. What's too faint, too low or beyond the limit was only tried by hand.
- That `drift` follows the level, keeps a pulse's strength, leaves sudden bursts in, in all or part
  of the band, and gives no false pulses, that masked and dead channels have no say in the level,
  and that dead ones stay silent. The figures in "A level that wanders", and the speeds, were
  measured by hand.
- That with `drift`, a pulsar that turns on or off gives just its pulses, and costs nothing to a
  pulse that's clear of it.
- That a real pulse gives one candidate with its true time, width and delay, also beside other
  pulses, in a close train or across interference, and that normal noise gives none.
- That a stretch is only `crowded` when it's over a limit, and when `searched` is sent.
- Reading the commands and writing the lines, several clients at once, shutdown, and the largest
  sizes (test/ and slow/).

Indexes and overflow are checked at run time, and a failure ends only that connection.
