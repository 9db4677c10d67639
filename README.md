# Solvent Test Ladder

Plots solvent mixtures on a Teas triangle, and lists the ones that should dissolve a painting's varnish while staying clear of its paint. They're candidates for small trial patches. The tool knows only the figures that you give it, and not whether two solvents will mix or are safe to handle.

    stet build
    tmp/main examples/portrait.txt --margin 5

It draws the triangle, counts the blends that were ruled out and why, and ends with the list:

    Rank  Mark  Clearance  Disp.  Polar  Hydr.  By volume
       1     1      20.71  79.20   6.80  14.00  80% White spirit + 20% Ethanol
       2     1      20.58  79.20   7.10  13.70  70% White spirit + 10% Toluene + 20% Isopropanol

*Clearance* is the distance to the nearest point of the paint's outline, on an equilateral triangle whose sides are 100 long. It's shown rounded down. *Mark* is the character to look for on the plot, which mixtures and solvents that are close together share.

| Option | Meaning | Default |
|-|-|-|
| `--margin N` | A mixture's clearance has to be more than this, from 0 to 100 | none: it's required |
| `--step N` | Blend in steps of N% by volume, where N divides 100 | 10 |
| `--ingredients N` | The most solvents in one blend, from 1 to 3 | 3 |
| `--top N` | The most candidates to list | 10 |

The exit code is 0 for a report, even one that says no mixture qualifies, 2 for bad input or options, and 3 if the output couldn't be written. Thirty solvents in 1% steps make 20 million blends, and take about six seconds.

## The input
Name a file, or send it to standard input. It has three sections, in any order:

    # Shares are dispersion, polar, hydrogen bonding.
    [solvents]
    White spirit  90   4   6
    Ethanol       36  18  46

    [varnish]
    80   6  14
    44  38  18
    36  14  50

    [paint]
    58  27  15
    26  50  24
    32  20  48

A line's three shares have up to two decimal places, and total exactly 100. A region is three or more corners, in order around its outline. It may be concave, but may not cross or touch itself. A `#` begins a comment, which runs to the end of its line.

## What's proved
For any solvents, regions and margin, these hold of the list that the search returns:
- Each mixture is exactly at the volume-weighted average of its recipe.
- Each is farther than the margin from every point of the paint's outline, along its edges too, as a ruler would measure on the equilateral triangle. Its clearance is exactly the distance to the nearest such point.
- Each passed the test for being inside the varnish region, and for being outside the paint region. That inside-or-outside test is itself only tested.
- No mixture comes before one with more clearance.

It's also proved that a blend is only ruled out for the margin if it really is within it, and that rounding a clearance down never overstates it.

## What's only tested
- Whether a point is inside a region, against a separate floating-point model, on generated polygons.
- That every blend is tried, that the list has the best of those that qualify, and that it's empty only when none does, against a brute-force search.
- Reading the input and options, refusing tangled outlines, drawing the plot and printing the tables.

Overflow and indexes are checked as the program runs, wherever the compiler hasn't ruled them out.
