# Notes

## Open questions
None.

## Rules that must always hold
1. However I divide my rows into blocks, I get the same sums and the same candidates.
2. A pulse on a boundary is never lost, even to masking.
3. Each trial's sum is exactly what the channels held along that trial's sweep.
4. A masked channel contributes nothing to any candidate. A channel that I list is masked from the first stretch of which I haven't yet sent a row until another list replaces that one, and the `mask` replies report it.
5. A burst that is strongest with no delay is labeled as interference, even if I didn't list that trial. With `drift`, that goes for a sudden one, unless it's too faint to tell from wandering.
6. I get one candidate for each pulse, with its time, width, strength and best delay, also when pulses follow each other closely. With `drift`, a pulsar gives one for each turn and nothing else, at any brightness and wherever it starts or stops, if its pulses are within `max_width`, are on for at most an eighth of the time, and have a delay of at least 20 times their width.
7. A pulse keeps its strength, to within a tenth, beside any of these that it doesn't touch:
   - Interference or a dip, in all or part of the band, which makes no false pulse either. Each may last four times `max_width` rows, so long as together they fill under half of a stretch, or of a shorter stream. A pulse with a short delay may be merged with interference that's near it.
   - A pulse that's at least twice as high as a channel's noise, unless `crowded` reports it.
   - With `drift`, a pulsar such as rule 6 describes.
8. With `drift`, a wandering level neither hides a pulse whose delay is at least 20 times its width, nor makes a false one. Nor does a step that stays make one.
9. With `drift`, what's taken from a row is one whole number of 128ths, the same for each live, unmasked channel. A masked or dead channel has no say in it, a dead one stays silent, and wandering doesn't count toward a channel's noise.
10. `drift` makes no reply later and refuses no search, and plain noise is searched at least two thirds as fast with it, in a search of ten trials or more.

## Other rules

### The connection
- A `search` or `mask` line can have 128 KiB, and any other line 64 bytes.
- A candidate is sent one stretch after the end of the first stretch that's more than the longest delay, four times `max_width` and two rows past its time.
- A client that disconnects without `end`, or is silent for a minute, doesn't get the candidates that hadn't settled. Nor does one that a shutdown interrupts. Nothing is saved.

### Noise
- Baselines, variances and spreads leave out the disturbed rows. A row is disturbed if it's in a run over which the band's total is about five standard deviations above or below its stretch's median level, however few of the channels make that up. A run whose rise moves down the band is a pulse's, and isn't disturbed. Seven sixteenths of the rows never are. With `drift`, the rows of the sudden bursts and dips are disturbed, and the rest are tested without the level.
- Baselines, variances and the level leave out the bright values, but spreads and lone bursts count them. A channel's noise counts them too if under a quarter of its values would be left. A value is bright if it's ten deviations high, or in a patch along a trial that noise hardly ever matches.
- With `drift`, the values along a slow, strong pulse are bright too, if the stretch shows a sign of one. Slow is a delay of about 12 widths or more. Strong is twice the threshold, or 1.3 deviations high. It takes three on one trial, or one that's enough to make the band uneven, and only the four best trials of a stretch count.
- A short last stretch is measured on the stream's last stretch's worth of rows. If a channel comes off the list there, its listed rows are stood in for by its own later noise, plus what the rest of the band did. If more channels come off than stay live and unmasked, that stretch is measured on its own rows, as a shorter stream is.

### Rises and dips
- A rise within rule 7's limits gives one or more `interference` lines and no `pulse`, or nothing if no `max_width` rows of it reach the threshold. One in a small part of the band may be called a pulse. A dip is no candidate, and the noise around either gives none.
- A channel can still be masked for a rise or a dip, and a pulse then goes without that channel.
- A pulse that crosses a rise loses only those rows, and one to three on each side. If the rise fades in or out, its tails count as its rows.
- One whose total is under 5 deviations is left in the noise, and changes a pulse's strength by at most about 0.7. Several can add up.

### Masks
- A channel is masked for a stretch if its spread is over `noisy_factor` times the median of the live channels.
- A channel is also masked if it bursts alone, which is when its standard deviation is more than `noisy_factor` times the median of five neighbors, itself included. That's tested over the whole stretch, and on the disturbed rows and the others separately. So a weaker burst is left in, and so is one where three of the five burst, even at different times.
  - It's still left in if three of the five burst along one sweep, of any delay up to the longest, counting the stretches on each side. What the whole band does in a row doesn't count toward that.
  - The test is skipped where the longest sweep takes more than a stretch to cross the five, since a pulse would look the same.
  - Listed channels and those with too much spread aren't anyone's neighbors. Nor are dead ones, unless fewer than five others have any noise.

### The level, with `drift`
- A level wanders if it adds the same to every live channel, and changes in each row by at most a hundredth of a channel's noise. Noise is measured, and masks are chosen, without the level, which also follows a step that stays.
- What's sudden is interference, and what's gradual is the level. A rise or a dip is sudden if it's clearly more than wandering and noise could make in the rows that it takes. In 256 channels, that's a jump of about a third of a channel's noise, or half while the level moves at its fastest.
- Of a sudden rise that lasts over four times `max_width` rows, or fades slowly, only the first 8 rows are sent, and only if it's twice that high. Those rows are lost to a pulse, as any interference's are. A step down, or one up that may only end a dip, isn't sent.
- A channel is dead for a stretch if its value changes at most an eighth as often as that of the busiest unmasked channel.
- A stretch's level is read from its own rows. Its unmasked channels are also read in the stretches on each side, even if the server masked them there, but only to tell a step from a burst that crosses the boundary, and to follow a burst's trail. Where one is listed it isn't read, and is taken to do what the rest of the band does.
- A part of the band that suddenly rises or dips has no say in the level for those rows, if it's about 9 deviations from the rest over `max_width` rows. A fainter one is taken for the level, and gives nothing. The part whose level jumps is the one that moved. If the jumps don't say, the low part dipped, unless the high part is an eighth of the band or less.
- A pulsar whose turns are under about twice the threshold stays in the level, and each turn loses the share of the time that they're on.
- A pulse may lose more than a tenth to the level if half of the band is masked or dead, if the top is four times the bottom, or in under 8 channels. In 2 or 3 channels a bright one can also come out over a tenth stronger.

### Candidates
- A channel's shift is rounded to the nearest row, and halves round up. So may a fraction within 1/65536 of a half.
- A sweep that the stream's start or end cuts off is searched in the channels that it has, and only those count toward its noise. So a time can be negative.
- A pulse's width is a power of two. Interference usually has its own width, unless it's a sharp spark of eight rows or fewer, which has the nearest power of two.
- A pulse that begins at the edge of interference is taken for its tail, if its delay adds less than 3 to its strength.
- Pulses that follow each other closely, or one that's wider than `max_width`, are sent as interference if they're stronger together with no delay, unless the delay adds more than a tenth, plus 6, to the strength of each.
- A train's pulse only takes its values before a stronger burst if its delay adds more than a tenth, plus 3, to its strength. README.md says what a train is.
- Where two candidates' sweeps cross, the values there count only toward the one that goes first, which is the stronger one or a train's pulse. But where a train crosses another burst, a value can count toward both.
- The values in the margin of the one that goes first count toward neither, and the other's noise isn't reduced to match. A pulse's margin is its width plus a row. That of interference is its delay plus a row, and the rows in which it's still falling away, up to half its width.
- `crowded` reports either of two limits. The trials of a stretch share 262,144 detections evenly, apart from the trial with no delay, which has no quota. Each keeps its strongest detection in every few rows (up to a 32nd of a stretch) first, and then the strongest of the rest. And a detection that fades as a shadow gets another chance in each stretch until it settles, unless over 262,144 haven't settled. The faded ones are then dropped, with a line of their own.
