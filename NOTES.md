# Notes

## Open questions
- **Is a trial delay a dispersion measure?** Here it's the whole number of rows by which the lowest channel lags the highest, so that every sum is exact. The client converts.
- **How close to no delay is interference?** The spec only names a burst that is strongest with no delay. But noise often gives a local burst a best delay that's slight beside its width, so a delay of up to half the width is labeled as interference too. The candidate is still sent, with its real best delay. Is that the right line?
- **Should a burst in a small part of the band ever be called a pulse?** Its delay can't be measured, so noise picks one, and most such local bursts are sent as pulses (README.md has the figures). Labeling them all as interference would also set aside real pulses that are that narrow.
- **May masking cost a very narrow pulse?** A bright one in only three or four channels that straddles two stretches looks, in each, like a channel that bursts alone, so it's masked and can be lost. That's an exception to rule 2. Avoiding it means either sending every candidate a stretch later, or letting lone bursts near a boundary through as false pulses, so I left it.
- **Should baselines stand up to broad bursts and skewed noise?** Each is a channel's mean without its outliers. So broad interference hides faint pulses in its stretch with no warning, and unaveraged power gives false ones (README.md has the figures). Leveling each trial's sums by their own median should help with both, but `sum` would no longer be the total above the channels' baselines.
- **Should interference take only its own rows?** Any burst takes a margin too, so that its tails don't become false pulses. That costs faint pulses that cross a wide burst. And a spark that loses most of its channels to a bright pulse can be called a pulse, which is an exception to rule 5.
- **Should interference be tried at widths beyond `max_width`?** Today a wider burst fits many delays equally well, so it can be sent as one or more pulses. That's an exception to rules 5 and 6.
- **Is `crowded` warning enough?** With thousands of trials, one bright spark can push a faint pulse out of its trial's quota. Larger quotas would cost time and memory in every storm.
- **Who may connect?** The spec names no accounts, so anyone who can reach the port may search. A search with no rows at all can keep four cores busy for 20 seconds.

## Rules that must always hold
1. However I divide my rows into blocks, I get the same sums and the same candidates.
2. A pulse on a boundary is never lost.
3. Each trial's sum is exactly what the channels held along that trial's sweep.
4. A masked channel contributes nothing to any candidate, and a channel that I list is always masked.
5. A burst that is strongest with no delay is labeled as interference, even if I didn't list that trial.
6. I get one candidate for each pulse, with its time, width, strength and best delay.

## Other rules
- A channel is masked for a stretch if its spread is over `noisy_factor` times the median of the live channels, or if it bursts alone.
- A channel bursts alone if its standard deviation over the stretch is more than `noisy_factor` times the median of five neighbors, itself included. So a weaker burst is left in, and so is one where three of the five burst, even at different times. The test is skipped where the longest sweep takes more than a stretch to cross the five, since a pulse would look the same.
- Listed channels and those with too much spread aren't anyone's neighbors. Nor are dead ones, unless fewer than five others have any noise.
- A channel's shift is rounded to the nearest row, and halves round up. So may a fraction within 1/65536 of a half.
- A signal that's on for more than an eighth of a stretch is counted in the noise too, which weakens it and can get its channels masked, so raise `max_width` for broad pulses.
- Two bursts are one candidate if the gap between them is at most their two widths plus two rows, at both ends of the band. Widths are powers of two.
- Where two candidates' sweeps cross, the values there count only toward the stronger one's sum. Those in its margin count toward neither. The weaker one's noise isn't reduced to match.
- A sweep that the stream's start or end cuts off is searched in the channels that it has, and only those count toward its noise. So a time can be negative.
- A candidate is sent at the end of the first stretch that's more than the longest delay, four times `max_width` and two rows past its time.
- The trials of a stretch share 262,144 detections evenly, and `crowded` reports any over that. The trial with no delay has no quota.
- A detection that fades as a shadow gets another chance in each stretch until it settles, unless over 262,144 haven't settled. The faded ones are then dropped, and a `crowded` line of their own reports it.
- A client that disconnects without `end`, or is silent for a minute, doesn't get the candidates that hadn't settled. Nor does one that a shutdown interrupts. Nothing is saved.
