# Reviews

## 2027-01-06, at 8baa307
Two bugs, both with invisible characters in pasted text. I found none in the geometry, ranking, spacing or amounts.

### What I tried
- About 33,000 generated studies against a separate model in exact fractions, with concave outlines, many ties, odd names, patches, and all the options. The counts, list, patches' verdicts, amounts and suggested batch all matched. I read the plot's code, but didn't model it.
- The edges and odd spellings of `--batch` and `--margin`, the largest `--top`, two solvents on a line in many forms, and pasting printed recipes back as patches.
- The example cut at every byte, given twice, through a link, with headings missing, in other encodings, and its report piped back in. A full disk, and closed input and output.
- Large searches. Thirty solvents in 1% steps took 5 s with outlines of 24 corners, 31 s with 200, and 13 s with a million rows and their amounts. With every blend tied and a spacing, they took 6 s and 2.9 GB.

### Bug 1: an invisible character lets two solvents on one line pass as one
Join the example's first two solvents, with a left-to-right mark (U+200E) after the `6`, as text copied from a web page or a PDF can have:

    sed '5{N;s/\n/\xe2\x80\x8e    /}' examples/portrait.txt | tmp/main --margin 20.5

- **Right answer:** exit code 2, and "line 5: the name has three shares in it; give each solvent its own line". That's rule 7 in NOTES.md, and it's what the line gets without the mark, which looks just the same.
- **What it did:** exit code 0, and "No mixture qualifies with a safety margin of 20.5.", though two do. White spirit is never tried. The solvents' table has one called `White spirit 90 4 6 Toluene`, printed without the mark, at Toluene's place. A zero-width space (U+200B) beside one of the first three figures has the same effect.

### Bug 2: a recipe that's pasted from the list can be refused as a patch
Put invisible direction marks around a name (U+202A and U+202C, or U+2068 and U+2069), as some programs do when text is copied:

    sed 's/^Ethanol/\xe2\x80\xaaEthanol\xe2\x80\xac/' examples/portrait.txt > study.txt
    tmp/main study.txt --margin 5 --top 1

Then paste rank 1's recipe under `[patches]`, and run it again.

- **Right answer:** the patch is accepted, and qualifies. README.md says to write a patch as the list prints it, and NOTES.md says that invisible characters are ignored.
- **What it did:** the list prints `80% White spirit + 20% �Ethanol�`, and the second run exits with 2 and `there's no solvent called "�Ethanol�"`. A control character in a name does the same. It's minor, since the refusal is plain, and with the direction marks, typing `Ethanol` works.

### For the owner to decide
These are known and look deliberate, but could hurt a user.
1. **`--batch` can leave you to work out the amounts by hand.** On the example at `--margin 5 --batch 5`, 7 of 10 rows say "Can't be measured exactly" with `--step 5`, 8 with `--step 1`, and all 10 with `--step 25`. The exit code is 0, and the row doesn't say that rounding by hand could cross the margin. This is the open question in NOTES.md.
2. **Solvents that don't mix are offered without a warning.** On the example, `--margin 5 --step 25` ranks 75% White spirit + 25% Water seventh, and `--batch` will give its amounts. It would separate on the swab, so the paint would meet water, and not the mixture that was judged. README.md says that the tool can't know this, but the report doesn't.
3. **Two solvents on one line still pass as one if the first's figures aren't plain,** as in `White spirit 90 4 6, Toluene 80 7 13`, or with `6;`, `6*`, `6%` or `89,5`. The result is the same false "No mixture qualifies" as in bug 1. You've accepted this limit on names, but rule 7 says "never".
4. **A file that has lost its last lines still gives a report.** Without its last line, the example has 43 more candidates at `--margin 5`, which the full paint outline rules out. The only sign is the repeated outline, as you asked.
5. **One patch can make a search need gigabytes,** since it turns spacing on. Sixty solvents in 1% steps took 2.4 GB with one patch and no `--spacing`. Thirty take 13 MB with neither.

## 2027-01-06, a second review, at a399428
One more bug, a minor one, and four more gaps. Their numbers carry on from above. The code hasn't changed, so bugs 1 and 2 are still open.

### What I tried
- The plot, against a separate model, on about 5,800 generated studies, with tiny and thin regions, corners on the triangle's sides, and more than 25 solvents and patches. Every cell's shade, every mark and every Mark column matched.
- About 145,000 Unicode characters in names, with each recipe pasted back as a patch. Only the nine direction marks of bug 2's kind failed. I left out control characters, which bug 2 covers.
- Chemical names with brackets, signs and Greek letters, case in other languages, Hebrew names, stray columns, and odd spellings of shares, `--spacing`, `--step` and `--ingredients`.
- All 720 orders of the example's paint corners. Twelve were accepted, as six starts in two directions should give, each with the same 338 candidates.
- Input from a terminal, input a byte at a time, non-blocking pipes with a slow reader, and odd file names.
- Other kinds of size: 200 solvents in threes, 1,200 in pairs, 100,000 neat, outlines of 5,000 corners, 100,000 patches, and a name of a million letters. The slowest took 8 s.

### Bug 3: case isn't ignored in a Turkish name
Give Isopropanol its Turkish name, and write a patch of it in small letters:

    (sed 's/^Isopropanol/İzopropanol/' examples/portrait.txt
     printf '[patches]\n100%% izopropanol\n') | tmp/main --margin 5

- **Right answer:** the patch is accepted, and is `in margin`. NOTES.md says that names match ignoring case, and `İ` is the Turkish capital of `i`. It works with `Éther` and `éther`, and with `Этанол` and `этанол`.
- **What it did:** exit code 2, and `line 28: there's no solvent called "izopropanol"`. Likewise, both spellings are accepted under `[solvents]`, where the second should be refused as a repeat. Ranks 2 and 3 are then the same mixture. It's minor, since nothing unsafe is listed.

### For the owner to decide
6. **With right-to-left names, a recipe can look as if its percentages were swapped.** In the example, call White spirit `טרפנטין` and Ethanol `אתנול`, and use `--margin 5 --top 1 --batch 5`. The report's text is right, but Unicode's rules for display put its words in this order, from left to right, with the names in English here:

       80% Ethanol 20% + White spirit
       4.0 ml 1.0 + White spirit ml Ethanol

   The recipe is 80% White spirit, with a clearance of 20.71, and 80% Ethanol has only 5.39. I got this order from the FriBidi library, and haven't seen it on a screen. It depends on the terminal or editor.
7. **"No mixture qualifies" still sounds final when `--ingredients` is what's in the way.** On the example, `--margin 20.9 --step 1 --ingredients 2` gives that line and no hint, though four blends of three solvents qualify. It's the rule that you asked for, but someone might lower the margin, as you feared with coarse steps.
8. **A fourth figure can move a solvent across the triangle.** `Heptane 100 0 0 100`, pasted with its total, is read as "Heptane 100" at 0 0 100. Put in place of White spirit, at `--margin 5`, it ranks 10% Heptane 100 + 90% Toluene third, though that mixture is really outside the varnish. It follows from your rule on names. A pasted total gets through only for a solvent at 100 0 0, and the solvents' table does show what was read.
9. **A solvent whose name begins with `#` is dropped as a comment.** With `#1 White spirit`, the example says "No mixture qualifies" at `--margin 20.5`, though two do. README.md says that `#` begins a comment, and the only sign is the solvent's missing row.

Gap 3 also covers a line break that's simply lost, as in `White spirit 90 4 6Toluene 80 7 13`. Joining two files does that if the first has no final newline.
