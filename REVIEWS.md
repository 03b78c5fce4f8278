# Reviews

## 2027-01-07, at e3c7115
One small bug was found.

### What was tried
- About 39,000 drawn batches of up to 8 orders, through the built program, against a new model that tries
  everything. They had alterations for one layer or both, repeated, blank, unknown and switched labels,
  two fabrics, steps down to 0.0001, and rework in over half. The counts, passing coats, plain switches,
  blame and its amounts, ends of ranges and exit codes all held, and so did the early-stop warnings.
- About 60 odd files: spellings of alterations and numbers, line endings, quotes, line breaks and invisible
  characters in names, and files that were empty, doubled or cut short. Also pipes, a link and a full disk.
- About 55 batches of up to 10,000 orders, with tight gaps or thousands of spare pieces. None panicked.

### Bug: a remake or a rework can be told to reach a length of 0 or less
It takes a short measurement, whose `under` is at least its intended length.

    allowances.csv   measurement,under,over,min_gap,max_gap
                     hem,0.5,0.5,0.5,1
    chart.csv        size,layer,hem
                     42,shell,1
                     42,liner,0.5
    orders.csv       order,size,shell_fabric,liner_fabric,alterations
                     A,42,P,G,
    inspection.csv   piece,layer,fabric,label,hem
                     S1,shell,P,A,0.5

**The right answer.** Readings have to be above 0, and any length in a printed range has to complete the
coat (NOTES.md, rule 5). No liner above 0 fits S1, so the report shouldn't ask for one to fit it. It could
remake both layers, or else refuse these allowances.

**What it did.** It holds S1, and prints:

    A: new liner, size 42 in G, to fit shell S1
      make it to hem 0 to 0

With that liner added as `L1,liner,G,A,0`, the next run stops with "hem has to be more than 0". With
0.0001 it doesn't fit, and the same remake is asked for again.

- With `L1,liner,G,A,0.5`, and the rework rows `liner,hem,1,0` and `shell,hem,0,0.5`, it says of L1
  "shorten hem from 0.5 to between 0 and 0". Lengthening S1's hem to 1 would complete the coat.
- With gaps of -1 to 2, a chart liner of 0.25 and no pieces, it says "make it to hem -0.25 to 0.75".

### For the owner to decide
These follow the rules as they're written, but could hurt a user.
1. **The ticket's own wristlet is refused with the files in example/.** `liner sleeve -0.75` stops the whole
   batch with "the alterations leave a sleeve gap of 1.5". That's so even with sleeves of 34 and 32.75,
   which meet the order and fit. Raising `max_gap` loosens the check on every other coat. This is the open
   question in NOTES.md.
2. **One extra space changes an order, with no warning.** With measurements `cuff` and `liner cuff`,
   `liner cuff +1` alters `liner cuff` in both layers. With two spaces after `liner`, it alters just the
   liner's `cuff`. The same two pieces were both remade under the first, and cleared under the second.
3. **A file can lose part of an order, or a whole one, and still exit with 0.** If the last line's
   `sleeve +1.5` is cut short to `sleeve +1`, a coat that's half an inch short is cleared. If two rows have
   a hand-typed ditto mark (`"`) as their notes, the second row is read as part of the first one's note.
   Both files are valid CSV. Should a last line with no line break, or a note with one, get a warning?
4. **A switched piece that also needs rework is remade, with no hint.** With the example's chart, allowances
   and rework, A is a 42 and B a 46, and their shells' labels are switched. A's shell has a sleeve of 35,
   so it's set aside ("it meets no other order") and remade. With the labels put right, it's only shortened.
5. **Three labels that were passed around can still blame the sewer.** A is a 42 with `sleeve +1.5`, B a plain
   42 and C a 46. Their shells are sewn correctly, and labeled C, A and B. All three are relabeled
   correctly, but B's shell gets "the +1.5 alteration looks omitted".
6. **A space inside a fabric's name costs a remake.** With a no-break space in one of them, the report says
   "the fabric is PBI Max, and A needs PBI Max", and the two look the same.
7. **Some batches take much longer than README.md's table suggests.** 2,000 orders in 60 sizes, where two
   thirds failed, took 23 s, and 69 s with `--rework`. Both stopped early. 5,000 in 200 sizes took about
   1 and 3 minutes, on a busy machine. Nothing is printed meanwhile. As the table says, 10,000 identical
   orders with only their shells need 3 GB, though each shell already meets its own order.

## 2027-01-07, at 8cdb94d
No new bug was found. The bug and the seven gaps above are still open, since no code has changed.

### What was tried
The last review compared small batches with a model. This one tried larger ones, and what happens after a report.
- About 1,300 drawn batches of 9 to 100 orders, with up to 12 measurements, and rework in over half. Each was
  run again with its rows shuffled, with its layers exchanged, and with any rework limits tightened. Three
  got a better plan that the first report had ruled out. All three came from a tie between two passing pairs
  under one label, where NOTES.md gives the coat to the first listed.
- Each of those reports was carried out, with every new length at an end of its range. The next run always
  cleared every coat, with or without the set-aside pieces in the table.
- 384 batches of up to 200 orders, built from good coats, with the labels blanked or the liners' mixed up.
  Every coat was found again, unless a wrong liner happened to pass under its label, which the spec leaves alone.
- Slips that spoil a whole batch, on up to 2,000 orders: one label filled down the column, labels one row off,
  all blank or all unknown, and every liner cut wrong. Also 200 runs of a few orders against up to 5,000
  spare pieces. None panicked, and the slowest took 8 s.
- About 30 hand-typed files and command lines: stray commas, inch marks, empty columns, UTF-16, the line
  numbers after a note of several lines, a pipe that's silent for a minute, and a closed output.
- The limit itself, 32,767 rival orders. It's accepted, and took 91 s and 8.4 GB, or 105 s with `--rework`.
  With no piece to compete for, as many failing orders still took 49 s.

### For the owner to decide
These follow the rules as they're written, but could hurt a user. Where lengths are given, they're for the
chart, allowances and rework in example/.
1. **A comma for a semicolon can drop an alteration, and clear the coat.** It takes a `note` column after
   `alterations`, as in example/orders.csv, and a hand-typed row that leaves the note off:

       order,size,shell_fabric,liner_fabric,alterations,note
       A,42,P,G,sleeve +1, back length +3

   The second alteration becomes the note. A coat that's 3 inches short is ready to ship, and the run exits
   with 0. Likewise `sleeve +1,5` is read as `sleeve +1`. Should a note that reads as an alteration, or as a
   bare number, get a warning?
2. **A run while remakes are being sewn can undo them.** Nothing tells the program what's already under way.
   A is a plain 42, and B a 42 with `sleeve +0.5`. The only piece is A's shell S1, with a sleeve of 34.25.
   - The first run asks for A's liner, "to fit shell S1", and for both of B's layers.
   - B's liner comes first, with a sleeve of 34. The second run gives S1 to B, and asks for both of A's layers.
   - Then B's shell comes, with a sleeve of 34.75. It was sewn as told, but it's set aside, and A still needs a
     shell. Without the second run, the same pieces make both coats.

   A second run can also change which layer is remade, where both meet the order but don't fit. That happened
   after nothing more than the first report's relabeling of another coat. Should there be a way to hold a piece?
3. **A report can ask for a remake that its own relabeling makes needless.** A is a plain 42, and with
   `--rework` these are its only pieces:

       S1,shell,P,,50,34.5,32
       L1,liner,G,,48,33,30

   The report says to relabel S1 as A, set L1 aside and make a new liner. Once S1 has that label, the next
   run keeps L1, and only shortens S1's sleeve. In 38 of 6,000 drawn batches of up to 4 orders, doing just
   the relabelings and running again saved a remake or completed another coat. This is the rule behind gap 4
   of the last review, but here the report itself asks for the label.

## Since those reviews
The first review's bug is fixed, and so are its gaps 2 and 6, the ditto marks of its gap 3, and the second
review's gap 1. The owner has decided that the other gaps stay as they are.
