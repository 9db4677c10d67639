# Notes

## Open questions about the spec
- **What unit is the margin in?** The spec gives the triangle no size. Here a side is 100 long, so moving one share from one attraction to another is a distance of 1. If the height were 100, every clearance would read 15% larger, so this is the more cautious choice.
- **Is a mixture at exactly the margin "within" it?** Here it is, so it isn't listed.
- **Is a mixture on an outline inside that region?** Here it is, for both regions. So one on the varnish's outline may be listed, and one on the paint's never is, even with a margin of 0.
- **What of published figures that total 99 or 101?** They're refused and not rescaled, since the tool can't tell rounding from a typing mistake.
- **Should the report repeat the outlines that it read?** Here it only draws them. A file that has lost its last lines can still be valid, with a smaller paint region: without its last corner, the example has 381 candidates at a margin of 5, and not 338. Listing or counting the corners would help the user notice.
- **Should "No mixture qualifies" suggest finer steps?** Here it doesn't, though they may find one: with a margin of 20.8, the example has no candidate in steps of 10%, and has some in steps of 1%.

## Rules that must always hold
1. Every mixture that I'm offered lies in the varnish region.
2. No mixture that I'm offered lies in the paint region, or within my margin of any point of its outline, as measured on the equilateral triangle.
3. A mixture sits at the volume-weighted average of the recipe that I'm shown.
4. The mixtures with the most clearance come first, and a clearance is never overstated.
5. I'm told that nothing qualifies only when no blend that was tried does, and my margin is never changed.
6. Figures or outlines that make no sense are refused, and never guessed at.
7. A line with two solvents' names and shares is never taken for one solvent.

## Other rules
- Ties in clearance go to the blend with fewer solvents, then to the solvents that come first in the input, then to the one with less of its first solvent, and then of its second.
- A recipe names its solvents in the input's order. Neat solvents count as blends. A name that has a `+` or a `"` is put in quotes, with its own quotes doubled.
- Shares in the tables are rounded to the nearest hundredth, so a row may not total 100. Decisions use the exact values.
- A name is what stands before a line's last three words. It's refused if it has three words in a row that would each be accepted as a share, whatever they total. A mistake in the line's own shares is reported first.
- Two solvents can't have the same name, ignoring case, spacing between words and invisible characters. A section can't appear twice, and an option can't be given twice.
- Any of Unicode's spaces, such as a no-break space, separates words and figures.
- A line ends at LF, CR LF, a lone CR, a vertical tab, a form feed, or Unicode's NEL, line separator or paragraph separator. They may be mixed, and each counts toward a message's line number.
- A corner that repeats the one before it, or a last corner that repeats the first, is ignored.
- On the plot, ranks 1 to 9 are digits and later ones are `*`. The first 25 solvents are letters, skipping X, and later ones are `@`. A cell shows its best candidate, or else its first solvent.
- A cell is shaded as part of a region if the outline passes through it, and as margin if any of it is within the margin. So regions and the margin look a little larger than they are, and a candidate's mark may sit among the margin's cells. The list doesn't depend on the plot.
