# Notes

## Open questions
- Should a slide ignore the focus that all but parallel light has far away? Today it counts, as rule 9
  asks. So a travel that starts at -1e20, or past the ordinary focus, may get a position such as 9e14,
  where the image isn't sharp.
- Should a freeze be accepted where a slide only focuses thanks to the frozen cell's tolerance, as at
  the end of a travel behind a length that's held from a far object? Today it's refused, since the
  slide would lose its focus, as it does if the number is typed in.

## Rules that must always hold
1. **Links stay put.** My links point at the same surfaces, whatever I insert.
2. **No broken links.** I can't delete a surface that others rely on, and I'm told their names.
3. **No stale numbers.** Every number I'm shown follows from the table as it is now. A circular or
   unsolvable value is reported, and neither it nor anything worked out from it has a number.
4. **Solves hold.** A copy matches its source, a held length adds up, and a focused image is sharp,
   within rule 8's limit for a slide.
5. **Zooms are separate.** Editing one zoom setting's own value leaves the others unchanged.
6. **A flip keeps the glass.** Turning an element around doesn't reshape it, or what copies it. The
   exception is a gap, even a glass's thickness, that slides or is solved to keep focus, or that
   holds a length between one of the element's inner surfaces and a surface outside. That's solved
   again for the new layout, and any gap that's worked out from it follows.
7. **A refused edit changes nothing.**
8. **A slide's number is right.** It's within the travel, every copy and held length holds, and the
   image is as sharp on its target as the number's digits and rounding allow. With an extreme
   magnification that can leave it visibly off, with no fault. I'm still shown where it really forms,
   so comparing its position with the image plane's reveals that.
9. **A slide misses no focus.** I get the smallest position that focuses, however wide the travel and
   even at an end of it, and am told that it can't focus only when none does.
10. **A slide has no memory.** Its answer follows from that zoom setting's rules as they are now, and
    never from an earlier answer or another setting.
11. **A freeze moves nothing.** In every zoom setting, the frozen value is exactly what it was, and
    every other value is the same apart from rounding.
12. **A frozen value stands alone.** It relies on no surface, and no other cell's rule changes.
13. **An id keeps its meaning.** It never comes to stand for another surface or zoom setting, whichever
    copy of my lens I use it on or assign, and on whatever thread.

## Other rules
- All lengths are in one unit of the caller's choice. A curvature is positive if its center lies
  toward the image.
- There are no mirrors or wavelengths. A material is a name and one positive index.
- A negative gap is a number and not a fault, as when a held length is too short for its contents.
- The focal length is 1 / power, even if the image is inside glass.
- Light counts as parallel if its slope is at most 1e-12 of all its bending. In a beam that has
  narrowed N times it may be N × 1e-14 of that bending, up to 1e-3 of the last bend. Beyond an N of
  about 100,000, rounding can still give parallel light a distant focus.
- For parallel light the focal length or the image is infinite, which isn't a fault. A focus solve
  there is unsolvable, except that one on the object's gap puts the object at infinity.
- A copy of an infinite object distance, or a length that includes one, is out of range.
- A focus solve or a slide depends on every other value in front of its target, except the object's
  curvature.
- An edit that makes a circle is accepted. When its setting is resolved the circle is reported, unless
  it's one slide and at most three followers, each a copied gap or a held length, of which none would
  be circular if the slide were a typed number.
- A slide that focuses everywhere takes the least of its travel. One on the object's gap never puts
  the object at infinity.
- For a slide's tolerance, a held length that it doesn't move may be off by 1e-14 of its total and of
  each of its other gaps, or by as much as the worst of those gaps may be, whichever is more.
- A slide and its followers all have numbers, or all have one fault. That's the first of these: a
  fault of a value that one of them needs, "out of range" at a follower that's so throughout the
  travel, and "can't focus" at the slide. If its rays overflow, the slide is out of range.
- A slide is refused as `backward_travel` if its least exceeds its most, and otherwise as `bad_number`
  if either isn't finite. Apart from that, edits treat it as a focus solve, and keep its travel.
- A copy reads the same column in the same zoom setting, from any row before or after it.
- A surface's name is UTF-8, isn't blank, and differs from every other.
- A program has 2^63 ids for surfaces, and as many for zoom settings. A refused call may use one up.
  A lens that reaches the last refuses to add another.
- The object and the image plane can't be removed or flipped. The image plane is flat, with no row.
- A surface is inserted and deleted with the gap behind it, including any solve on that gap. The
  surface in front keeps its own gap's rule.
- A held length relies on its two ends, and a focus solve on its target, but neither relies on the
  surfaces between. A shared rule counts even while every zoom setting overrides it.
- A flip applies to all zoom settings, and leaves the gaps on either side in place. A link to a gap
  or a material follows that piece of glass or air, and a copied curvature changes sign as needed.
  Solved gaps are solved again, even inside the element. Flipping twice restores the table.
- Half of a cemented doublet may be flipped or deleted alone.
- After a flip a held length covers the same gaps, unless it leads from an inner surface of the
  flipped run to one outside, when it keeps its two surfaces. A flip is refused, with names, if a
  solved gap would end up outside its length or behind its focus target.
- A freeze is refused if, in any zoom setting, the cell has no number, or a slide would go elsewhere
  or lose its focus. The refusal gives the first such setting, and a missing number comes before a
  move. Faults in other cells don't stand in the way, and stay as they are.
- To a freeze, 0 and -0 are the same value.
- After a freeze, a slide's shift counts as rounding if it's at most 1e-6 of its own gap or of the
  lens's size, and no value gains or loses its number. The lens's size is its longest finite gap or
  its tightest radius, whichever is less.
