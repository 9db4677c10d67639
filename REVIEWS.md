# Reviews

## 2027-01-06, at 8baa307
Two bugs, both with invisible characters in pasted text. I found none in the geometry, ranking, spacing or amounts.

### What I tried
- About 33,000 generated studies against a separate model in exact fractions, with concave outlines, many ties, odd names, patches, and all the options. The counts, list, patches' verdicts, amounts and suggested batch all matched. I read the plot's code, but didn't model it.
- The edges and odd spellings of `--batch` and `--margin`, the largest `--top`, two solvents on a line in many forms, and pasting printed recipes back as patches.
- The example cut at every byte, given twice, through a link, with headings missing, in other encodings, and its report piped back in. A full disk, and closed input and output.
- Large searches. Thirty solvents in 1% steps took 5 s with outlines of 24 corners, 31 s with 200, and 13 s with a million rows and their amounts. With every blend tied and a spacing, they took 6 s and 2.9 GB.

### Bug 1: an invisible character lets two solvents on one line pass as one
Join the example's first two solvents, with a left-to-right mark (U+200E) after the `6`, as text copied from a web page or a PDF can have:

    sed '5{N;s/\n/\xe2\x80\x8e    /}' examples/portrait.txt | tmp/main --margin 20.5

- **Right answer:** exit code 2, and "line 5: the name has three shares in it; give each solvent its own line". That's rule 7 in NOTES.md, and it's what the line gets without the mark, which looks just the same.
- **What it did:** exit code 0, and "No mixture qualifies with a safety margin of 20.5.", though two do. White spirit is never tried. The solvents' table has one called `White spirit 90 4 6 Toluene`, printed without the mark, at Toluene's place. A zero-width space (U+200B) beside one of the first three figures has the same effect.

### Bug 2: a recipe that's pasted from the list can be refused as a patch
Put invisible direction marks around a name (U+202A and U+202C, or U+2068 and U+2069), as some programs do when text is copied:

    sed 's/^Ethanol/\xe2\x80\xaaEthanol\xe2\x80\xac/' examples/portrait.txt > study.txt
    tmp/main study.txt --margin 5 --top 1

Then paste rank 1's recipe under `[patches]`, and run it again.

- **Right answer:** the patch is accepted, and qualifies. README.md says to write a patch as the list prints it, and NOTES.md says that invisible characters are ignored.
- **What it did:** the list prints `80% White spirit + 20% �Ethanol�`, and the second run exits with 2 and `there's no solvent called "�Ethanol�"`. A control character in a name does the same. It's minor, since the refusal is plain, and with the direction marks, typing `Ethanol` works.

### For the owner to decide
These are known and look deliberate, but could hurt a user.
1. **`--batch` can leave you to work out the amounts by hand.** On the example at `--margin 5 --batch 5`, 7 of 10 rows say "Can't be measured exactly" with `--step 5`, 8 with `--step 1`, and all 10 with `--step 25`. The exit code is 0, and the row doesn't say that rounding by hand could cross the margin. This is the open question in NOTES.md.
2. **Solvents that don't mix are offered without a warning.** On the example, `--margin 5 --step 25` ranks 75% White spirit + 25% Water seventh, and `--batch` will give its amounts. It would separate on the swab, so the paint would meet water, and not the mixture that was judged. README.md says that the tool can't know this, but the report doesn't.
3. **Two solvents on one line still pass as one if the first's figures aren't plain,** as in `White spirit 90 4 6, Toluene 80 7 13`, or with `6;`, `6*`, `6%` or `89,5`. The result is the same false "No mixture qualifies" as in bug 1. You've accepted this limit on names, but rule 7 says "never".
4. **A file that has lost its last lines still gives a report.** Without its last line, the example has 43 more candidates at `--margin 5`, which the full paint outline rules out. The only sign is the repeated outline, as you asked.
5. **One patch can make a search need gigabytes,** since it turns spacing on. Sixty solvents in 1% steps took 2.4 GB with one patch and no `--spacing`. Thirty take 13 MB with neither.
