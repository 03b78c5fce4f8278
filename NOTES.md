# Notes

## Open questions
None.

## Rules that must always hold
1. A coat is cleared only when its shell and its liner both meet the order, and fit each other within the allowances.
2. No piece is given to two orders.
3. A relabeling never puts a piece on an order for another fabric.
4. A coat that already passes ships as it is, and loses no piece to another order.
5. Pieces that are reworked or remade to any lengths in the printed ranges, with their other readings left alone, always complete their coat.
6. No order and no piece is left out of the report.
7. An omitted alteration is blamed only where it explains all that's wrong with the piece, and never on a piece whose label looks switched.
8. A plain switch that costs nothing is made and named, unless the report says that the search stopped early.
9. The switches never leave the plan worse, going by orders that wait for a remake, then remakes, then reworks, then relabelings.
10. A batch exits with 0 only if every order ships as it's labeled, and no piece is left over.
11. No layer is remade while a piece that would do for it, with or without rework, is set aside, even if the search stopped early.
12. When the report says that no plan is better, none is, going by the four counts of rule 9.
13. A piece is only reworked for the order on its label, and only if it's in that order's fabric. No range goes past the rework limits.
14. A coat with a reworked piece is never listed as ready, and a reworked piece is never set aside.
15. `--rework` never leaves more orders waiting for a remake than the same batch has without it, even if the search stopped early.
16. An alteration for one layer never changes the other layer's intended length.
17. A piece is never blamed for omitting an alteration that was only for the other layer.
18. An alteration whose words are all a measurement's name is for that measurement in both layers, so files that name no layer keep their reports.
19. In a file that's accepted, no line is read as part of another.
20. The kind and number of spaces between two words never change what's shipped, relabeled, reworked or remade.
21. In a file that's accepted, no note has a part that's only a number or, in the orders, an alteration.
22. Every length in a range for a remake or a rework is a reading that the next run accepts.

## Other rules
- The inspection table's fabric is what the inspector saw, and a piece only goes to an order for that fabric. So two labels that were switched between a PBI shell and a Nomex shell are switched back.
- A piece with an unknown label is set aside, since it may belong to a passing coat of another batch. Blanking its label in the table frees it.
- A good piece may leave a coat that fails, if that makes a better plan. Orders have no due dates, so none is preferred.
- A space is any of Unicode's white space. A character with no width, such as U+200B, isn't one.
- A name is printed as it was typed where it's defined, and a fabric as it was first typed. A tab in one is printed as U+FFFD.
- A mistake in the input stops the run with its file and line, and no coat is cleared. Of several, just one is reported, and it needn't be the earliest. Mistakes include a byte that isn't UTF-8, a blank reading, an unknown column, a repeated order or piece, and an alteration with no sign or for the same layer's measurement twice, even by 0.
- A line break is an LF or a CR. One in a heading is refused too, and so is a quote that's still open at the end of its line.
- A number in a note counts however many digits it has, alone or as an alteration's amount. With no sign, as in `sleeve 34`, there's no alteration.
- A header may have both `note` and `Note`, and each of those columns is a note.
- In the rework file, an unknown layer or measurement, a repeated pair, and a blank or negative amount are mistakes too. A file with only its header is accepted, and lets nothing change.
- A batch is refused if more than 32,767 failing orders compete for the same pieces. Alike orders with no pieces of their own only count up to the number of pieces that meet them.
- A chart size whose own shell and liner don't fit within the allowances is refused, even if no order uses it. So is an order whose layers don't fit once all of its alterations are made, even if two pieces could fit by using up their `under` and `over`.
- A label may be on several pieces of one layer. If several pairs pass, the coat is the one nearest the order, or the first listed on a tie, even if that costs a remake. The other pieces are free for other orders.
- An order with no inspected piece is listed as needing both layers made.
- Two labels look switched when each piece goes to the order on the other's label, even if the switch isn't plain.
- A piece that's set aside names up to three other orders that it would meet, those that lack its layer first, and counts the rest.
- Where the report says why a piece doesn't fit another, it gives the gaps as they were measured, even if the other piece is to be reworked.
- A better plan that turns up during the search for switches is kept, even if it has more relabelings.
- A better plan comes before speed. Each group of rival orders gets its full effort, however long the batch then takes.
- Any choice that's left after the plain switches is arbitrary, but the same files always give the same report.
