# Notes

## Open questions
None.

## Rules that must always hold
1. A coat is cleared only when its shell and its liner both meet the order, and fit each other within the allowances, as they were measured. So a coat with a reworked piece is never listed as ready.
2. No piece is given to two orders.
3. No piece goes to an order for another fabric.
4. A coat that already passes ships as it is, and loses no piece to another order.
5. Pieces that are reworked or remade to any lengths in the printed ranges, with their other readings left alone, are accepted by the next run and complete their coat.
6. A piece is only reworked for the order on its label, never goes past the rework limits, and is never also set aside.
7. No order and no piece is left out of the report.
8. A batch exits with 0 only if every order ships as it's labeled, and no piece is left over.
9. An omitted alteration is blamed only if it's for the piece's own layer and explains all that's wrong with the piece, and never on a piece whose label looks switched.
10. When the report says that no plan is better, none is, going by orders that wait for a remake, then remakes, then reworks, then relabelings.
11. The switches never leave the plan worse by those counts. A plain switch that costs nothing is made and named, unless the report says that the search stopped early.
12. No layer is remade while a piece that would do for it, with or without rework, is set aside, even if the search stopped early.
13. `--rework` never leaves more orders waiting for a remake than the same batch has without it, even if the search stopped early.
14. An alteration for one layer never changes the other layer's intended length. One whose words are all a measurement's name is for that measurement in both layers.
15. In a file that's accepted, no line is read as part of another, and no note has a part that's only a number or, in the orders, an alteration.
16. The kind and number of spaces between two words never change what's shipped, relabeled, reworked or remade.

## Other rules
### Reading the files
- A mistake in the input stops the run with its file and line, and no coat is cleared. Of several, just one is reported, and it needn't be the earliest. Mistakes include a byte that isn't UTF-8, a blank reading, an unknown column, a repeated order or piece, and an alteration with no sign. An alteration by 0 counts toward altering a measurement twice.
- In the rework file, an unknown layer or measurement, a repeated pair, and a blank or negative amount are mistakes too. A file with only its header is accepted, and lets nothing change.
- A chart size whose own shell and liner don't fit is refused even if no order uses it. An order whose layers don't fit is refused even if two pieces could fit by using up their `under` and `over`.
- A space is any of Unicode's white space. A character with no width, such as U+200B, isn't one.
- A line break is an LF or a CR. One in a heading is refused too, and so is a quote that's still open at the end of its line.
- A number in a note counts however many digits it has, alone or as an alteration's amount. With no sign, as in `sleeve 34`, there's no alteration.
- A header may have both `note` and `Note`, and each of those columns is a note.

### Choosing the plan
- Two labels that were switched between pieces of different fabrics, such as a PBI shell and a Nomex shell, are switched back.
- A piece with an unknown label is set aside, since it may belong to a passing coat of another batch. Blanking its label in the table frees it.
- A good piece may leave a coat that fails, if that makes a better plan. Orders have no due dates, so none is preferred.
- A label may be on several pieces of one layer. If several pairs pass, the coat is the one nearest the order, or the first listed on a tie, even if that costs a remake. The other pieces are free for other orders.
- Toward the limit on competing orders, alike orders with no pieces of their own only count up to the number of pieces that meet them.
- A better plan comes before speed. Each group of rival orders gets its full effort, however long the batch then takes.
- A better plan that turns up during the search for switches is kept, even if it has more relabelings.
- Any choice that's left after the plain switches is arbitrary, but the same files always give the same report.

### The report
- A name is printed as it was typed where it's defined, and a fabric as it was first typed. A tab in one is printed as U+FFFD.
- An order that gets no piece is listed as needing both layers made, even if none was inspected for it.
- A piece that's set aside names up to three other orders that it would meet, those that lack its layer first, and counts the rest.
- Where the report says why a piece doesn't fit another, it gives the gaps as they were measured, even if the other piece is to be reworked.
