# Notes

## Open questions about the spec
None.

## Rules that must always hold
1. Every mixture that I'm offered lies in the varnish region.
2. No mixture that I'm offered lies in the paint region, or within my margin of any point of its outline, as measured on the equilateral triangle.
3. A mixture sits at the volume-weighted average of the recipe that I'm shown.
4. The mixtures with the most clearance come first, and a clearance is never overstated.
5. I'm told that nothing qualifies only when no blend that was tried does, and my margin is never changed.
6. Figures or outlines that make no sense are refused, and never guessed at.
7. A line with two solvents' names and shares is refused, provided that the first one's figures are three plain shares. A word such as `6,` or `6%` isn't one.
8. The corners in the report are exactly those that the mixtures were judged against.
9. With a spacing, every listed mixture is farther than it from every other, and from every patch.
10. A blend that qualifies is left out only if it's within the spacing of a patch or of a listed mixture that ranks above it, or the list is full of mixtures that rank above it.
11. A patch is said to qualify just when a tried blend at the same place would.
12. Every amount is one that my pipette can measure, in tenths of a millilitre, and none is 0.0 ml.
13. A mixture's amounts total exactly the batch.
14. Any recipe that the list prints can be pasted back as a patch, and means the same mixture.
15. In a recipe or a row of amounts, each figure is displayed beside its own solvent, whatever the names' script.
16. An invisible character never gets a solvent's line accepted that would be refused without it.

## Other rules
Reading the input:
- A section can't appear twice, and an option can't be given twice.
- A line ends at LF, CR LF, a lone CR, a vertical tab, a form feed, or Unicode's NEL, line separator or paragraph separator. They may be mixed, and each counts toward a message's line number.
- Any of Unicode's spaces, such as a no-break space, separates words and figures.
- A share may be spelled as `+90` or `9e1`, and is read exactly. One that has an invisible character in it is refused.
- On a solvent's line, a mistake in its own shares is reported first, then a last figure that looks like a total, and then the name. A patch's unknown solvent is reported only when no line has another mistake.
- A corner that repeats the one before it, or a last corner that repeats the first, is ignored, and the report neither shows nor counts it.

Names and recipes:
- A character is invisible if Unicode says that it's ignorable by default, or if it's a control character that isn't a space or a line ending.
- Accents count when names are matched, except for a dot above an i.
- The private-use characters U+10FE80 to U+10FEFF print as `�`, and count as that when names are matched.
- A right-to-left letter, which earns a name its left-to-right marks, is any printed character in Unicode's bidirectional class R or AL. So the Hebrew geresh and the Arabic question mark count, since they would break rule 15, and Arabic digits don't.
- In a recipe, each percentage is digits with `%` attached and then a space, each `+` has a space on both sides, and a name is in quotes, with its own quotes doubled, just if it has a `+` or a `"`. The report gives the solvents in the input's order.
- A patch is refused if it isn't written that way, has 0% of a solvent or names one twice. Any run of spaces counts as one, and invisible characters are ignored. Two patches may be the same.

The list:
- Neat solvents count as blends.
- Ties in clearance go to the blend with fewer solvents, then to the solvents that come first in the input, then to the one with less of its first solvent, and then of its second.
- The spacing is written and measured like the margin, and exactly the spacing counts as within it. So a spacing of 0 leaves out a blend that's at the very place of a patch or a listed mixture.

The report:
- Shares in the tables are rounded, so a row may not total 100. Decisions use the exact values.
- Every report repeats both outlines after the solvents' table, with an empty line before and after the pair. The varnish comes first, and each is one line, however long. The corners are in the input's order, and their figures are exact and plain, with no trailing zeros.
- From 1,000 on, a count has a comma.
- If there are patches, their table comes between the outlines and "Tried", in the input's order, even when nothing qualifies. Its figures and recipes are printed as in the list.
- With a spacing, the heading says "more than N apart". Its brackets are left out if all that qualify are listed, and have "; --top shows more" just when a larger `--top` would list more. If some qualify and none is listed, "No new mixture: all that qualify are within N of a patch." replaces the list.
- Directly under "No mixture qualifies" or "No new mixture" comes "Finer steps may find one: try --step 1.", just when that would try more blends: the step is above 1, `--ingredients` is above 1, and there are at least two solvents. The program doesn't try those steps itself.
- An empty line comes before the amounts, whose ranks and names are as in the list.
