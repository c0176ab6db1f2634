# Notes

## Open questions
- **Is a trial delay a dispersion measure?** Here it's the whole number of rows by which the lowest channel lags the highest, so that every sum is exact. The client converts.
- **How close to no delay is interference?** The spec only names a burst that is strongest with no delay. But noise often gives a local burst a best delay that's slight beside its width, so a delay of up to half the width is labeled as interference too. The candidate is still sent, with its real best delay. Is that the right line?
- **Who may connect?** The spec names no accounts, so anyone who can reach the port may search.

## Rules that must always hold
1. However I divide my rows into blocks, I get the same sums and the same candidates.
2. A pulse on a boundary is never lost.
3. Each trial's sum is exactly what the channels held along that trial's sweep.
4. A masked channel contributes nothing to any candidate, and a channel that I list is always masked.
5. A burst that is strongest with no delay is labeled as interference, even if I didn't list that trial.
6. I get one candidate for each pulse, with its time, width, strength and best delay.
