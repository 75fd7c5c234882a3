# Notes

## Open questions about the spec
- **What does the table look like?** The spec doesn't say. It's the comma-separated layout of R/qtl, which many breeders have, with the readings A, B and "none". A heterozygous reading (H) is refused, since it names no single ancestor.
- **What if two paintings cost the same?** The bar shows one of them, and is shaded as a toss-up wherever another differs. A toss-up never counts against a region, so that an arbitrary choice can't narrow the brackets.
- **What's painted beyond a seedling's first and last readings?** The nearest reading's paint runs on to the end, since a switch there would only add cost.
- **What is "best matching"?** On a chromosome, it's where the fewest seedlings surely have the wrong ancestor for their trait. It's a count, and not a test of significance.

## Rules that must always hold
1. No other way to paint a seedling costs less than its bar, under the penalties that I gave.
2. A switch is never drawn more exactly than my readings place it: the whole gap between the informative markers on either side is uncertain.
3. At close zoom I can see every reading exactly as I recorded it, including those judged to be errors.
4. No stretch matches the trait better than the bracketed one, and no stretch that matches as well is left out.
5. The seedlings named at a bracket are exactly those that rule out the marker at that edge but not the stretch just inside it.
6. A table that can't be read as it stands is refused with the place of the mistake, and is never guessed at.
