# Reviews

## 2027-01-07, at e3c7115
One small bug was found.

### What was tried
- About 39,000 drawn batches of up to 8 orders, through the built program, against a new model that tries
  everything. They had alterations for one layer or both, repeated, blank, unknown and switched labels,
  two fabrics, steps down to 0.0001, and rework in over half. The counts, passing coats, plain switches,
  blame and its amounts, ends of ranges and exit codes all held, and so did the early-stop warnings.
- About 60 odd files: spellings of alterations and numbers, line endings, quotes, line breaks and invisible
  characters in names, and files that were empty, doubled or cut short. Also pipes, a link and a full disk.
- About 55 batches of up to 10,000 orders, with tight gaps or thousands of spare pieces. None panicked.

### Bug: a remake or a rework can be told to reach a length of 0 or less
It takes a short measurement, whose `under` is at least its intended length.

    allowances.csv   measurement,under,over,min_gap,max_gap
                     hem,0.5,0.5,0.5,1
    chart.csv        size,layer,hem
                     42,shell,1
                     42,liner,0.5
    orders.csv       order,size,shell_fabric,liner_fabric,alterations
                     A,42,P,G,
    inspection.csv   piece,layer,fabric,label,hem
                     S1,shell,P,A,0.5

**The right answer.** Readings have to be above 0, and any length in a printed range has to complete the
coat (NOTES.md, rule 5). No liner above 0 fits S1, so the report shouldn't ask for one to fit it. It could
remake both layers, or else refuse these allowances.

**What it did.** It holds S1, and prints:

    A: new liner, size 42 in G, to fit shell S1
      make it to hem 0 to 0

With that liner added as `L1,liner,G,A,0`, the next run stops with "hem has to be more than 0". With
0.0001 it doesn't fit, and the same remake is asked for again.

- With `L1,liner,G,A,0.5`, and the rework rows `liner,hem,1,0` and `shell,hem,0,0.5`, it says of L1
  "shorten hem from 0.5 to between 0 and 0". Lengthening S1's hem to 1 would complete the coat.
- With gaps of -1 to 2, a chart liner of 0.25 and no pieces, it says "make it to hem -0.25 to 0.75".

### For the owner to decide
These follow the rules as they're written, but could hurt a user.
1. **The ticket's own wristlet is refused with the files in example/.** `liner sleeve -0.75` stops the whole
   batch with "the alterations leave a sleeve gap of 1.5". That's so even with sleeves of 34 and 32.75,
   which meet the order and fit. Raising `max_gap` loosens the check on every other coat. This is the open
   question in NOTES.md.
2. **One extra space changes an order, with no warning.** With measurements `cuff` and `liner cuff`,
   `liner cuff +1` alters `liner cuff` in both layers. With two spaces after `liner`, it alters just the
   liner's `cuff`. The same two pieces were both remade under the first, and cleared under the second.
3. **A file can lose part of an order, or a whole one, and still exit with 0.** If the last line's
   `sleeve +1.5` is cut short to `sleeve +1`, a coat that's half an inch short is cleared. If two rows have
   a hand-typed ditto mark (`"`) as their notes, the second row is read as part of the first one's note.
   Both files are valid CSV. Should a last line with no line break, or a note with one, get a warning?
4. **A switched piece that also needs rework is remade, with no hint.** With the example's chart, allowances
   and rework, A is a 42 and B a 46, and their shells' labels are switched. A's shell has a sleeve of 35,
   so it's set aside ("it meets no other order") and remade. With the labels put right, it's only shortened.
5. **Three labels that were passed around can still blame the sewer.** A is a 42 with `sleeve +1.5`, B a plain
   42 and C a 46. Their shells are sewn correctly, and labeled C, A and B. All three are relabeled
   correctly, but B's shell gets "the +1.5 alteration looks omitted".
6. **A space inside a fabric's name costs a remake.** With a no-break space in one of them, the report says
   "the fabric is PBI Max, and A needs PBI Max", and the two look the same.
7. **Some batches take much longer than README.md's table suggests.** 2,000 orders in 60 sizes, where two
   thirds failed, took 23 s, and 69 s with `--rework`. Both stopped early. 5,000 in 200 sizes took about
   1 and 3 minutes, on a busy machine. Nothing is printed meanwhile. As the table says, 10,000 identical
   orders with only their shells need 3 GB, though each shell already meets its own order.
