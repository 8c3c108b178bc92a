# Notes

## Open questions about the spec
- Must Violet win every course? The spec only says that a course asks for an order or a tie. Going
  by the title, every requested order here begins with Violet.
- Does a color that reaches a gate on the very tick of a flip see the flip? Here it doesn't: the
  screen already shows it in its lane by then.

## Rules that must always hold
1. **The times add up.** A color's arrival time is exactly the sum of its delays along the route
   that it took.
2. **A gate only turns the colors that reach it while it's switched.** Flipping it never changes
   anything for a color that has already passed it.
3. **Every course can be won.** What it asks for comes from a run that the generator has played,
   and I can play that same run with the keys.
4. **The photo finish is fair.** I win exactly when the colors arrive as asked. A shared place
   isn't an order, and one tick apart isn't a tie.
5. **Glass holds Violet back, and mirrors hold Red back.** Air treats all the colors alike.
