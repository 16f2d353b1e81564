# Notes

## Rules that must always hold
1. **Links stay put.** My links point at the same surfaces, whatever I insert.
2. **No broken links.** I can't delete a surface that others rely on, and I'm told their names.
3. **No stale numbers.** Every number I'm shown follows from the table as it is now. A circular or
   unsolvable value is reported, and neither it nor anything worked out from it has a number.
4. **Solves hold.** A copy matches its source, a held length adds up, and a focused image is sharp.
5. **Zooms are separate.** Editing one zoom setting's own value leaves the others unchanged.
6. **A flip keeps the glass.** Turning an element around doesn't reshape it, or what copies it.
7. **A refused edit changes nothing.**
