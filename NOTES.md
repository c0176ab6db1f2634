# Notes

## Open questions
None.

## Rules that must always hold
1. However I divide my rows into blocks, I get the same sums and the same candidates.
2. A pulse on a boundary is never lost, even to masking.
3. Each trial's sum is exactly what the channels held along that trial's sweep.
4. A masked channel contributes nothing to any candidate, and a channel that I list is masked for as long as that list is in effect.
5. A burst that is strongest with no delay is labeled as interference, even if I didn't list that trial. With `drift`, that goes for a sudden one, unless it's too faint to tell from wandering.
6. I get one candidate for each pulse, with its time, width, strength and best delay, also when pulses follow each other closely.
7. Interference or a dip, in all or part of the band, of up to four times `max_width` rows, neither hides a pulse that's clear of it nor makes a false one. That limit is for each burst, so long as together they fill under half of a stretch, or of a shorter stream. A pulse with a short delay may be merged with interference that's near it.
8. With `drift`, a wandering level neither hides a pulse whose delay is at least 20 times its width, nor makes a false one. Nor does a step that stays make one.
9. With `drift`, what's taken from a row is one whole number of 128ths, the same for each live, unmasked channel. A masked or dead channel has no say in it, a dead one stays silent, and wandering doesn't count toward a channel's noise.
10. `drift` makes no reply later and refuses no search, and plain noise is searched at least two thirds as fast with it, in a search of ten trials or more.
11. A `mask` line replaces my whole list at exactly the first stretch of which I haven't yet sent a row, and the `mask` replies report it. Of several for one stretch, the last counts. If the stream never has that stretch, it changes nothing.
12. A pulse that's at least twice as high as a channel's noise doesn't hide one that it doesn't touch, unless `crowded` reports it.
13. With `drift`, a pulsar gives one pulse for each turn, the noise before, between and after its turns gives no candidate, and a pulse that's clear of them keeps its strength. That's for any brightness, wherever it starts or stops, if its pulses are within `max_width`, are on for at most an eighth of the time, and have a delay of at least 20 times their width.

## Other rules
- Trial delays are whole rows, and the client converts from a dispersion measure.
- A `mask` line can be as long as the `search` line, which is 128 KiB. Any other line can have 64 bytes.
- `drift` may cost a pulse more than a tenth if half of the band is masked or dead, if the top is four times the bottom, or in under 8 channels. In 2 or 3 channels a bright one can also come out over a tenth stronger.
- A row is disturbed if it's in a run over which the band's total is about five standard deviations above or below its stretch's median level, however few of the channels make that up. A run whose rise moves down the band is a pulse's, and isn't disturbed. Seven sixteenths of the rows never are. Baselines, variances and spreads come from the other rows.
- A value is bright if it's ten deviations high, or in a patch along a trial that noise hardly ever matches. Baselines and variances leave the bright values out, unless under a quarter of a channel's would be left. Spreads and lone bursts count them. With `drift`, they have no say in the level.
- With `drift`, the values along a slow, strong pulse are bright too, if the stretch shows a sign of one. Slow is a delay of about 12 widths or more. Strong is twice the threshold, or 1.3 deviations high. It takes three on one trial, or one that's enough to make the band uneven, and only the four best trials of a stretch count.
- With `drift`, the rows of the sudden bursts and dips are disturbed, and the rest are tested without the level.
- With `drift`, a part of the band that suddenly rises or dips has no say in the level for those rows. The part whose level jumps is the one that moved. If the jumps don't say, the low part dipped, unless the high part is an eighth of the band or less.
- With `drift`, a channel is dead for a stretch if its value changes at most an eighth as often as that of the busiest unmasked channel.
- A stretch's level is read from its own rows. Its unmasked channels are also read in the stretches on each side, even if the server masked them there, but only to tell a step from a burst that crosses the boundary, and to follow a burst's trail. Where one is listed it isn't read, and is taken to do what the rest of the band does.
- A short last stretch is measured on the stream's last stretch's worth of rows. If a channel comes off the list there, its listed rows are stood in for by its own later noise, plus what the rest of the band did. If more channels come off than stay live and unmasked, that stretch is measured on its own rows, as a shorter stream is.
- With `drift`, the rows in which a step up is sent as interference are lost to a pulse, as any interference's are. A step down, or one up that may only end a dip, isn't sent.
- A channel is masked for a stretch if its spread is over `noisy_factor` times the median of the live channels, or if it bursts alone.
- A channel bursts alone if its standard deviation over the stretch is more than `noisy_factor` times the median of five neighbors, itself included. So a weaker burst is left in, and so is one where three of the five burst, even at different times. The test is skipped where the longest sweep takes more than a stretch to cross the five, since a pulse would look the same.
- That test is also made on the disturbed rows and on the others separately. A channel that fails it is still left in if three of the five burst along one sweep, of any delay up to the longest, counting the stretches on each side. What the whole band does in a row doesn't count toward that.
- Listed channels and those with too much spread aren't anyone's neighbors. Nor are dead ones, unless fewer than five others have any noise.
- A channel's shift is rounded to the nearest row, and halves round up. So may a fraction within 1/65536 of a half.
- A pulse or a local signal that's on for more than an eighth of a stretch counts toward its channels' spread, which can get them masked, so raise `max_width` for broad pulses.
- Two bursts are one candidate if the gap between them is at most their two widths plus two rows, at both ends of the band. No more than `max_width` rows of either count. But a pulse is never merged into stronger interference that has under half its delay, unless it begins at that interference's edge and its delay adds less than 3 to its strength. It's then taken for a tail.
- A pulse's width is a power of two. Interference usually has its own width, unless it's a sharp spark of eight rows or fewer, which has the nearest power of two.
- Pulses that follow each other closely, or one that's wider than `max_width`, are sent as interference if they're stronger together with no delay, unless the delay adds more than a tenth, plus 6, to the strength of each.
- A wide burst is a train of pulses if three or more of them make up half its sum, and each is at most an eighth as wide and at least twice as high. Such a pulse takes its values before that burst, though it's weaker, if its delay adds more than a tenth, plus 3, to its strength.
- With `drift`, they needn't make up half its sum if the strongest is at most a 32nd as wide, and either there are eight or the stream's start cuts that one off. The height of a pulse that the start cuts off is that of the channels that it has.
- A train's pulses also go before another burst that they cross, if the train as a whole is at least as strong as that burst.
- Where two candidates' sweeps cross, the values there count only toward the stronger one's sum. Those in its margin count toward neither. A pulse's margin is its width plus a row. That of interference is its delay plus a row, and the rows in which it's still falling away, up to half its width. The weaker one's noise isn't reduced to match.
- A sweep that the stream's start or end cuts off is searched in the channels that it has, and only those count toward its noise. So a time can be negative.
- A candidate is sent one stretch after the end of the first stretch that's more than the longest delay, four times `max_width` and two rows past its time.
- The trials of a stretch share 262,144 detections evenly, and `crowded` reports any over that. Each keeps its strongest detection in every few rows first, and then the strongest of the rest. The trial with no delay has no quota.
- A detection that fades as a shadow gets another chance in each stretch until it settles, unless over 262,144 haven't settled. The faded ones are then dropped, and a `crowded` line of their own reports it.
- A client that disconnects without `end`, or is silent for a minute, doesn't get the candidates that hadn't settled. Nor does one that a shutdown interrupts. Nothing is saved.
