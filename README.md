# Solvent Test Ladder

This command helps a painting conservator choose solvent mixtures to test. You give it your solvents, and say which kinds of solvent dissolve the old varnish and which soften the paint beneath it. It tries blends of your solvents in regular steps, and lists those that should dissolve the varnish while staying clear of the paint. They're candidates for small trial patches.

It works on a *Teas triangle*, which is a map of solvents. Each solvent has three shares that total 100, one for each kind of attraction between its molecules: dispersion, polar and hydrogen bonding. The larger a share is, the nearer the solvent lies to that attraction's corner of the triangle. Solvents that lie close together tend to dissolve the same things, so you can outline a region where the varnish dissolves, and another where the paint does. A mixture lies at the average of its solvents, weighted by volume.

## Running it
From this folder, build the program and run it on the example:

    stet build
    tmp/main examples/portrait.txt --margin 5 --top 2

That asks for the two best mixtures that are more than 5 from the paint region, on a triangle whose sides are 100 long. Moving one share from one attraction to another is a distance of 1. The program prints this report:

                                         0 / \ 100
                                          /   \
                                         /     \
                                     10 /       \ 90
                                      /           \
                                     /             \
                                 20 /               \ 80
                                   /                 \
                                  /                   \
                              30 /                     \ 70
                               /                         \
                              /                           \
                          40 /                             \ 60
                            /                               \
       hydrogen bonding    /                                 \    polar
                       50 /                 xxxxxx            \ 50
                        /                 xxxxxxxxxxxxxxx       \
                       /                xxxxxxxxxxxxxxxxxx       \
                   60 /               xxxxxxxxxxxxxxxxxxxx        \ 40
                     /              xxxxxxxxxxxxxx######xxx        \
                    /             xxxxxxxxxxxx#######C#####         \
                70 /              xxxxxxxx##################:        \ 30
                 /             F  xxxxxxx###################::::       \
                /                   xxxx#################::::::...      \
            80 /                      xx#########::::::::::::......      \ 20
              /                        ::E::D:::::::::::............      \
             /                         :::::........................       \
         90 /                             ..........................        \ 10
          /                                    ....................1          \
         /                                                               A     \
    100 /                                                                       \ 0
         +------+------+------+------+------+------+------+------+------+------+
         0     10     20     30     40     50     60     70     80     90    100
                                       dispersion

    . varnish, clear of paint   : varnish, in the margin   # varnish and paint   x paint

    Mark  Disp.  Polar  Hydr.  Solvent
       A  90.00   4.00   6.00  White spirit
       1  80.00   7.00  13.00  Toluene
       C  47.00  32.00  21.00  Acetone
       D  41.00  18.00  41.00  Isopropanol
       E  36.00  18.00  46.00  Ethanol
       F  18.00  28.00  54.00  Water

    Varnish outline, 6 corners: (80 6 14) (72 20 8) (44 38 18) (32 28 40) (36 14 50) (58 5 37)
    Paint outline, 6 corners: (58 27 15) (44 46 10) (26 50 24) (20 30 50) (32 20 48) (48 22 30)

    Tried 861 blends of up to 3 solvents, in steps of 10%:
      145  outside the varnish region
      160  in the varnish region, but also in the paint region
      218  in the varnish region, but within 5 of the paint region
      338  in the varnish region, and more than 5 from the paint region

    Candidates for trial patches, most clearance first (2 of 338; --top shows more):
    Rank  Mark  Clearance  Disp.  Polar  Hydr.  By volume
       1     1      20.71  79.20   6.80  14.00  80% White spirit + 20% Ethanol
       2     1      20.58  79.20   7.10  13.70  70% White spirit + 10% Toluene + 20% Isopropanol

After the plot, the report repeats the solvents and outlines that it read, so that you can check them. It then counts every blend that it tried, and lists the candidates. A candidate's *clearance* is its distance to the nearest point of the paint's outline, and is shown rounded down. An outline is part of its region, and a mixture at exactly the margin isn't listed.

If no mixture qualifies, the report says so and keeps your margin. It suggests `--step 1` if that would try more blends.

## Reading the plot
The top corner is all polar, the bottom left is all hydrogen bonding, and the bottom right is all dispersion. To read a point's polar share, go straight across to the numbers on the right side. For its dispersion, go down to the base, parallel to the left side. For its hydrogen bonding, go up to the left side, parallel to the right side.

The key under the plot names the four kinds of shading. Good mixtures lie among the dots, where the varnish dissolves and the paint is farther away than your margin. Each character stands for a small cell, which is shaded as part of a region if the outline passes through it, and as margin if any of it is within the margin. So the regions and the margin look a little larger than they are, and a candidate may be drawn among the margin's cells.

The Mark column of each table gives the character to look for on the plot. Ranks 1 to 9 are digits, and later ones are `*`. The first 25 solvents are capital letters and the first 25 patches are small ones, both skipping X, and later ones are `@`. Things that are close together share a cell, which shows its best candidate, or else its first patch, or else its first solvent. That's why Toluene and both candidates have the mark `1` above.

## Options
| Option | Meaning | Default |
|-|-|-|
| `--margin N` | A mixture's clearance has to be more than this, from 0 to 100 | none: it's required |
| `--step N` | Blend in steps of N% by volume, where N divides 100 | 10 |
| `--ingredients N` | The most solvents in one blend, from 1 to 3 | 3 |
| `--top N` | The most candidates to list | 10 |
| `--spacing N` | Leave out a blend that's within this distance of a patch or of a better mixture that's listed, from 0 to 100 | 0 if you have patches, or else no spacing |
| `--batch N` | Show what to measure out to mix N millilitres of each candidate, where N is a whole number from 1 to 500 | no amounts |

The exit code is 0 for a report, even one that says no mixture qualifies. It's 2 for bad input or options, 3 if the output couldn't be written, and 141 if a pipe's reader has gone.

## The input
Name a file, or send it to standard input. It needs three sections, in any order:

    # Shares are dispersion, polar, hydrogen bonding.
    [solvents]
    White spirit  90   4   6
    Ethanol       36  18  46

    [varnish]
    80   6  14
    44  38  18
    36  14  50

    [paint]
    58  27  15
    26  50  24
    32  20  48

A line's three shares have up to two decimal places, and total exactly 100. Each solvent needs its own line, so a name may not have three words in a row that could each be a share, whatever they total. "Shellsol D 40" and "Petroleum ether 40 60" are fine. A region is three or more corners, in order around its outline. It may be concave, but may not cross or touch itself. A `#` begins a comment, which runs to the end of its line.

A solvent's line that ends in the shares `100 0 0 100`, however they're spelled, is refused, since the last looks like a total. On any other line, the last three words are the shares, even if another figure stands before them. So `Solvesso 100 80 7 13` is "Solvesso 100" at 80 7 13. An invisible character doesn't get a line past any of these rules.

## Names
Names match whatever their case, spacing and invisible characters, both in a patch and when a repeated solvent is refused. `I`, `İ`, `i` and `ı` count as one letter, whatever the language. A name prints as you spelled it, less any control characters and direction marks.

In the list, the patches' table and the amounts, a name that has a right-to-left letter gets an invisible left-to-right mark (U+200E) on each side, so that each figure is displayed beside its own solvent. You can paste a recipe back with its marks.

## Patches
An optional `[patches]` section, which may come anywhere and may be empty, has the recipe of each patch that you've made. Write it as the list prints one, with any quotes:

    [patches]
    70% White spirit + 30% Ethanol  # Monday

A patch may have any number of your solvents, in any order, in whole percentages that total 100. It needn't fit `--step` or `--ingredients`. The report shows each one, and marks it on the plot with a small letter. Adding the lines above to the first example's file gives this table:

    Mark  Clearance  Disp.  Polar  Hydr.  Verdict    By volume
       a      17.49  73.80   8.20  18.00  qualifies  70% White spirit + 30% Ethanol

The verdict is the first that applies of `in paint`, `in margin`, `outside varnish` and `qualifies`, and a patch in the paint has `-` for its clearance. Whatever the verdict is, nothing within the spacing of a patch is listed. If that leaves nothing, the report says "No new mixture".

## Amounts to measure out
With `--batch`, the report ends with what to measure out for each listed mixture, if there are any. The list and your patches stay in percentages. Adding `--batch 5` to the first example gives this table:

    To mix 5 ml of each:
    Rank  Measure out
       1  4.0 ml White spirit + 1.0 ml Ethanol
       2  3.5 ml White spirit + 0.5 ml Toluene + 1.0 ml Isopropanol

Amounts are in tenths of a millilitre, and are never rounded, since that would make a different mixture, which might be within your margin. So a mixture that needs, say, 15% of 5 ml gets no amounts. Its row gives the next larger batch at which the whole list can be measured, as with `--margin 5 --step 5 --top 3 --batch 5`:

    To mix 5 ml of each:
    Rank  Measure out
       1  Can't be measured exactly: try --batch 6.
       2  Can't be measured exactly: try --batch 6.
       3  4.0 ml White spirit + 1.0 ml Ethanol

That never happens with the default step, or with a batch that's a multiple of 10.

## Known limits
- The program knows only the figures that you give it. It can't tell whether two solvents will mix, or are safe to handle.
- A file that has lost its last lines can still be valid, so check the corners in the report against your own.
- Two solvents on a line pass as one if the first one's figures aren't plain shares. `White spirit 90 4 6, Toluene 80 7 13` is read as a single solvent at 80 7 13, because `6,` isn't a share.
- A solvent whose name begins with `#` is dropped as a comment. The only sign is that the solvents' table has no row for it.
- Only the blends in your steps are tried. When nothing qualifies, a larger `--ingredients` may find a mixture, though the report suggests only finer steps.
- Fine steps take time. Thirty solvents in 1% steps make 20 million blends, and take about six seconds.
- A spacing takes memory, since every blend that qualifies is kept until the end. Those 20 million then need about 300 MB, or up to 3 GB if nearly all have the same clearance to within 0.01. One patch turns spacing on, and has that cost, even without `--spacing`.
- The solvents' table has no left-to-right marks, so some viewers may show a row from right to left if its name is in such a script.

## What's proved
The proofs cover the calculations, for any solvents, regions, patches, margin and options, in runs that finish. Reading your text and putting the report together are only tested. That includes giving each row of a table the right mixture, margin and batch, and printing its answer.

These things are proved of the list:
- It's worked out from the solvents, outlines, patches and options that were read. The report is given that list, with the same figures, margin, steps and batch.
- Each mixture is a blend that your options allow, and is exactly at the volume-weighted average of its recipe.
- Each is inside the varnish region and outside the paint region. An outline is part of its region. Any other point is inside if every straight ray from it crosses the outline an odd number of times.
- Each is farther than the margin from the paint region, including every point along its edges, as a ruler would measure on the equilateral triangle. Its clearance is exactly the distance to the nearest point of the paint's outline.
- The most clearance comes first, ties are in the order that NOTES.md gives, and no recipe is listed twice.
- With a spacing, each is farther than it from every other, and from every patch. The spacing is the one that you gave, or 0 if you gave none and have a patch.
- The list has at most `--top` mixtures. A blend that qualifies is left out only if the list is full of better ones, or it's within the spacing of a patch or of a better mixture that's listed.
- So the list is empty only if no blend in your steps qualifies, or all that do are within the spacing of a patch. Finer steps might still find one.

These are proved of the amounts:
- A mixture gets amounts just when all of them come to whole tenths of a millilitre.
- Each amount is exactly its solvent's percentage of the batch, and is at least 0.1 ml. The amounts total exactly the batch, and make the very mixture that was judged.
- The suggested batch is the smallest, from yours up, at which every listed mixture gets amounts.

These are proved of your patches:
- A patch qualifies just when a tried blend at the same place would.
- It's `in paint` just when it's inside the paint region, and `in margin` just when it's outside that but within the margin. The varnish makes no difference to either.
- It has a clearance just when it's outside the paint region, and that's exactly its distance to the nearest point of the paint's outline.

These are proved too:
- An outline is accepted just when it has at least three corners, and doesn't cross, touch or retrace itself. Dropping repeated corners beforehand is only tested.
- If any blend qualifies, the count of those that do isn't 0. That count chooses between "No new mixture" and "No mixture qualifies". Its exact value is only tested.
- A clearance is rounded down, by less than 0.01. A share is rounded to the nearest hundredth.
- The tool works out correctly whether `--step 1` would try a blend that your steps don't. Suggesting finer steps when it would is only tested.
- Placing a blend and judging it can't overflow.

## What's only tested
The rest is tested on examples and on generated input, but isn't proved.

- Tests read input and options with any mix of line endings and spaces. They check that a repeated name, a pasted total and two solvents on one line are refused, with invisible characters or without.
- A separate model checks that repeated corners are dropped, and which two edges a tangled outline's message names. It tries every short list of corners on a small grid.
- Tests run the command on generated studies, read each row of the list back, and check it against its own printed recipe with a separate floating-point model. They check the printed outlines, and the patches' printed verdicts and clearances, in the same way.
- Examples check the messages that nothing qualifies and that nothing is new, the suggestion of finer steps, and the list's heading.
- The counts of blends, and whether `--top` would show more, are compared with those of a plain search.
- Tests check that patches are read, and that bad ones are refused. They paste printed recipes back as patches, using names that resemble recipes and names with each invisible character.
- Tests check how names match and print. They use a short model of Unicode's rules for display, and not a screen, to check that figures stay beside right-to-left names.
- Tests work out each row of amounts again from the list's printed percentages, along with the suggested batch. They also check that the rest of the report is as it is without `--batch`.
- Tests check the plot's shading, its marks and the numbers along its sides. That includes drawing a cell as clear of the paint only if all of it is beyond the margin.
- Four whole reports, including the one above, are compared with saved copies.
- Tests check the exit codes. A script checks that a search of 20 million blends finishes, and does so within a minute if it has a spacing of 5.

Overflow and indexes are checked as the program runs, wherever the compiler hasn't ruled them out.
