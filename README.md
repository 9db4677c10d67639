# Solvent Test Ladder

Plots solvent mixtures on a Teas triangle, and lists the ones that should dissolve a painting's varnish while staying clear of its paint. They're candidates for small trial patches. The tool knows only the figures that you give it, and not whether two solvents will mix or are safe to handle.

    stet build
    tmp/main examples/portrait.txt --margin 5

It draws the triangle, repeats the solvents and outlines that it read, counts the blends that were ruled out and why, and ends with the list:

    Rank  Mark  Clearance  Disp.  Polar  Hydr.  By volume
       1     1      20.71  79.20   6.80  14.00  80% White spirit + 20% Ethanol
       2     1      20.58  79.20   7.10  13.70  70% White spirit + 10% Toluene + 20% Isopropanol

*Clearance* is the distance to the nearest point of the paint's outline, on an equilateral triangle whose sides are 100 long. It's shown rounded down. *Mark* is the character to look for on the plot, which mixtures and solvents that are close together share.

Check the outlines' corners against your own, since a file that has lost its last lines can still be valid:

    Paint outline, 6 corners: (58 27 15) (44 46 10) (26 50 24) (20 30 50) (32 20 48) (48 22 30)

If no mixture qualifies, it says so and keeps your margin. It suggests `--step 1` if that would try more blends.

| Option | Meaning | Default |
|-|-|-|
| `--margin N` | A mixture's clearance has to be more than this, from 0 to 100 | none: it's required |
| `--step N` | Blend in steps of N% by volume, where N divides 100 | 10 |
| `--ingredients N` | The most solvents in one blend, from 1 to 3 | 3 |
| `--top N` | The most candidates to list | 10 |
| `--spacing N` | Leave out a blend that's within this distance of a patch or of a better mixture that's listed, from 0 to 100 | 0 if you have patches, or else no spacing |
| `--batch N` | Show what to measure out to mix N millilitres of each candidate, where N is a whole number from 1 to 500 | no amounts |

The exit code is 0 for a report, even one that says no mixture qualifies, 2 for bad input or options, and 3 if the output couldn't be written, or 141 if a pipe's reader has gone. Thirty solvents in 1% steps make 20 million blends, and take about six seconds. With a spacing, every blend that qualifies is kept until the end, so they also take about 300 MB, or up to 3 GB if nearly all have the same clearance to within 0.01.

## The input
Name a file, or send it to standard input. It needs three sections, in any order:

    # Shares are dispersion, polar, hydrogen bonding.
    [solvents]
    White spirit  90   4   6
    Ethanol       36  18  46

    [varnish]
    80   6  14
    44  38  18
    36  14  50

    [paint]
    58  27  15
    26  50  24
    32  20  48

A line's three shares have up to two decimal places, and total exactly 100. Each solvent needs its own line, so a name may not have three words in a row that could each be a share, whatever they total. "Shellsol D 40" and "Petroleum ether 40 60" are fine. A region is three or more corners, in order around its outline. It may be concave, but may not cross or touch itself. A `#` begins a comment, which runs to the end of its line.

A solvent's line that ends in the shares `100 0 0 100`, however they're spelled, is refused, since the last looks like a total. On any other line, the last three words are the shares, even if another figure stands before them. So `Solvesso 100 80 7 13` is "Solvesso 100" at 80 7 13. An invisible character doesn't get a line past any of these rules.

## Names
Names match whatever their case, spacing and invisible characters, both in a patch and when a repeated solvent is refused. `I`, `İ`, `i` and `ı` count as one letter, whatever the language. A name prints as you spelled it, less any control characters and direction marks.

In the list, the patches' table and the amounts, a name that has a right-to-left letter gets an invisible left-to-right mark (U+200E) on each side, so that each figure is displayed beside its own solvent. You can paste a recipe back with its marks.

## Patches
An optional `[patches]` section, which may come anywhere, has the recipe of each patch that you've made. Write it as the list prints one, with any quotes:

    [patches]
    70% White spirit + 30% Ethanol  # Monday

A patch may have any number of your solvents, in any order, in whole percentages that total 100. The report shows each one, and marks it on the plot with a small letter:

    Mark  Clearance  Disp.  Polar  Hydr.  Verdict    By volume
       a      17.49  73.80   8.20  18.00  qualifies  70% White spirit + 30% Ethanol

The verdict is the first that applies of `in paint`, `in margin`, `outside varnish` and `qualifies`. Whatever it is, nothing within the spacing of a patch is listed. If that leaves nothing, the report says "No new mixture".

## Amounts to measure out
With `--batch`, one more table ends the report, unless no mixture is listed. The list and your patches stay in percentages.

    To mix 5 ml of each:
    Rank  Measure out
       1  4.0 ml White spirit + 1.0 ml Ethanol
       2  3.5 ml White spirit + 0.5 ml Toluene + 1.0 ml Isopropanol

Amounts are in tenths of a millilitre, and are never rounded, since that would make a different mixture, which might be within your margin. So a mixture that needs, say, 15% of 5 ml gets no amounts. Its row gives the next larger batch at which the whole list can be measured:

       1  Can't be measured exactly: try --batch 6.

That never happens with the default step, or with a batch that's a multiple of 10.

## What's proved
The proofs cover the calculations, for any solvents, regions, patches, margin and options, in runs that finish. Reading your text and putting the report together are only tested. That includes giving each row of a table the right mixture, margin and batch, and printing its answer.

The list:
- It's worked out from the solvents, outlines, patches and options that were read. The report is given that list, with the same figures, margin, steps and batch.
- Each mixture is a blend that your options allow, and is exactly at the volume-weighted average of its recipe.
- Each is inside the varnish region and outside the paint region. An outline is part of its region. Any other point is inside if every straight ray from it crosses the outline an odd number of times.
- Each is farther than the margin from the paint region, including every point along its edges, as a ruler would measure on the equilateral triangle. Its clearance is exactly the distance to the nearest point of the paint's outline.
- The most clearance comes first, ties are in the order that NOTES.md gives, and no recipe is listed twice.
- With a spacing, each is farther than it from every other, and from every patch. The spacing is the one that you gave, or 0 if you gave none and have a patch.
- The list has at most `--top` mixtures. A blend that qualifies is left out only if the list is full of better ones, or it's within the spacing of a patch or of a better mixture that's listed.
- So the list is empty only if no blend in your steps qualifies, or all that do are within the spacing of a patch. Finer steps might still find one.

Amounts:
- A mixture gets amounts just when all of them come to whole tenths of a millilitre.
- Each amount is exactly its solvent's percentage of the batch, and is at least 0.1 ml. The amounts total exactly the batch, and make the very mixture that was judged.
- The suggested batch is the smallest, from yours up, at which every listed mixture gets amounts.

Patches:
- A patch qualifies just when a tried blend at the same place would.
- It's `in paint` just when it's inside the paint region, and `in margin` just when it's outside that but within the margin. The varnish makes no difference to either.

The rest:
- An outline is accepted just when it has at least three corners, and doesn't cross, touch or retrace itself. Dropping repeated corners beforehand is only tested.
- If any blend qualifies, the count of those that do isn't 0. That count chooses between "No new mixture" and "No mixture qualifies". Its exact value is only tested.
- A clearance is rounded down, by less than 0.01. A share is rounded to the nearest hundredth.
- The tool works out correctly whether `--step 1` would try a blend that your steps don't. Suggesting finer steps when it would is only tested.
- Placing a blend and judging it can't overflow.

## What's only tested
- Reading the input and options, with any mix of line endings and spaces, and refusing a repeated name, a pasted total or two solvents on one line, with invisible characters or without. Dropping repeated corners, and which two edges a tangled outline's message names, are compared with a separate model, on every short list of corners on a small grid.
- The printed list, and the message that nothing qualifies, with its suggestion. Tests run the command on generated studies, read each row back, and check it against its own printed recipe with a separate floating-point model. Recipes are also read back with names that resemble recipes.
- Reading patches, and refusing bad ones. Printed recipes are read back as patches, with names that resemble recipes, and with each invisible character.
- How names match and print. That figures stay beside right-to-left names is checked against a short model of Unicode's rules for display, and not on a screen.
- The table of patches, whose verdicts and clearances are read back and checked with the same model, and the message that nothing is new.
- The table of amounts, and the batch that it suggests. Tests work each row out again from the list's printed percentages, and check that the rest of the report is as it is without `--batch`.
- The heading, and that "--top shows more" appears just when it would, against a plain search.
- The printed outlines. The same tests read their corners back, and compare them with those that the rows were checked against.
- The summary's counts of blends, against a plain search.
- The plot: its shading, its marks and the numbers along its sides. That includes drawing a cell as clear of the paint only if all of it is beyond the margin.
- The exit codes, and that a search of 20 million blends finishes, within a minute if it has a spacing of 5.

Overflow and indexes are checked as the program runs, wherever the compiler hasn't ruled them out.
