# Notes

## Open questions
SPEC.md is a short brief, so these were decided here. The owner may want them otherwise.

- **How many crossings make a turn?** Two, except that the first turn is one. Whoever decides the
  last crossing of a pair decides whether it holds, and every pair crosses an even number of times.
  So with one crossing a turn, the second of two players could settle every pair in the nest.
- **Who wins?** Each player owns one loop that crosses the hoop and one that doesn't. A loop that
  stays scores a point for each hold in its shortest chain, the most points win, and a tie is
  shared. With fixed points for staying, nearly every game between two computer birds was a tie.

## Rules that must always hold
1. A loop stays exactly when a chain of holding pairs joins it to the hoop. Two loops hold when
   their linking number isn't zero.
2. A loop that lies on top at all its crossings always falls.
3. Each crossing is decided once, by the player whose turn it is, and never changes after that.
4. Who owns a loop has no effect on what holds.
5. Nobody is told which loops are mine until the nest is shaken.
6. Every fall is explained, and the explanation is true.
7. A player who leaves, stalls or stops reading can't keep the others from finishing.
