# Notes

## Open questions about the spec
- **What unit is the margin in?** The spec gives the triangle no size. Here a side is 100 long, so moving one share from one attraction to another is a distance of 1. If the height were 100, every clearance would read 15% larger, so this is the more cautious choice.
- **Is a mixture at exactly the margin "within" it?** Here it is, so it isn't listed.
- **Is a mixture on an outline inside that region?** Here it is, for both regions. So one on the varnish's outline may be listed, and one on the paint's never is, even with a margin of 0.
- **What of published figures that total 99 or 101?** They're refused and not rescaled, since the tool can't tell rounding from a typing mistake.

## Rules that must always hold
1. Every mixture that I'm offered lies in the varnish region.
2. No mixture that I'm offered lies in the paint region, or within my margin of any point of its outline, as measured on the equilateral triangle.
3. A mixture sits at the volume-weighted average of the recipe that I'm shown.
4. The mixtures with the most clearance come first, and a clearance is never overstated.
5. I'm told that nothing qualifies only when no blend that was tried does, and my margin is never changed.
6. Figures or outlines that make no sense are refused, and never guessed at.
