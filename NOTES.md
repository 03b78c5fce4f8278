# Notes

## Open questions
- **What crosses fabric types?** The inspection table's fabric is taken to be what the inspector saw, and a piece only goes to an order for that fabric. So two labels that were switched between a PBI shell and a Nomex shell are switched back. If the table's fabric is only copied from the label, the program can't tell that it's wrong.
- **May a piece with an unknown label be used?** It's set aside, since it may belong to a passing coat of another batch. Blanking its label in the table frees it.
- **May a good piece leave a coat that fails?** Yes, if that completes more coats or saves a remake. Orders have no due dates, so none is preferred.

## Rules that must always hold
1. A coat is cleared only when its shell and its liner both meet the order, and fit each other within the allowances.
2. No piece is given to two orders.
3. A relabeling never puts a piece on an order for another fabric.
4. A coat that already passes ships as it is, and loses no piece to another order.
5. A piece that's remade to the printed measurements completes its coat with the piece that was held for it.
6. No order and no piece is left out of the report.
