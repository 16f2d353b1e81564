# Notes

## Rules that must always hold
1. **Links stay put.** An id never comes to stand for another surface or zoom setting, whichever copy
   of my lens I use it on or assign, and on whatever thread. So my links point at the same surfaces,
   whatever I insert.
2. **No broken links.** I can't delete a surface that others rely on, and I'm told their names.
3. **No stale numbers.** Every number I'm shown, even a slide's, follows from that zoom setting's rules
   as they are now, and never from an earlier answer or another setting. A circular or unsolvable
   value is reported, and neither it nor anything worked out from it has a number.
4. **Solves hold.** A copy matches its source, a held length adds up, a slide is within its travel, and
   a focused image is sharp. A slide's image is as sharp as its number's digits and rounding allow, so
   an extreme magnification can leave it visibly off its target, with no fault. I'm still shown where
   it really forms.
5. **Zooms are separate.** Editing one zoom setting's own value leaves the others unchanged.
6. **A flip keeps the glass.** Turning an element around doesn't reshape it, or what copies it. The
   exception is a gap, even a glass's thickness, that slides or is solved to keep focus, or that
   holds a length between one of the element's inner surfaces and a surface outside. That's solved
   again for the new layout, and any gap that's worked out from it follows.
7. **A refused edit changes nothing.**
8. **A slide misses no focus.** I get the smallest position that focuses, however wide the travel and
   even at an end of it, and am told that it can't focus only when none does.
9. **A freeze moves nothing.** In every zoom setting, the frozen value is exactly what it was, and
   every other value is the same apart from rounding.
10. **A frozen value stands alone.** It relies on no surface, and no other cell's rule changes.

## Other rules
**Values**
- A negative gap is a number and not a fault, as when a held length is too short for its contents.
- The focal length is 1 / power, even if the image is inside glass.
- A copy reads the same column in the same zoom setting, from any row before or after it.
- A copy of an infinite object distance, or a length that includes one, is out of range.
- A focus solve or a slide depends on every other value in front of its target, except the object's
  curvature.

**Parallel light**
- Light counts as parallel if its slope is at most 1e-12 of all its bending. In a beam that has
  narrowed N times it may be N × 1e-14 of that bending, up to 1e-3 of the last bend. Beyond an N of
  about 100,000, rounding can still give parallel light a distant focus.
- For parallel light the focal length or the image is infinite, which isn't a fault. A focus solve
  there is unsolvable, except that one on the object's gap puts the object at infinity.

**Slides**
- A slide that focuses everywhere takes the least of its travel. One on the object's gap never puts
  the object at infinity.
- For a slide's tolerance, a held length that it doesn't move may be off by 1e-14 of its total and of
  each of its other gaps, or by as much as the worst of those gaps may be, whichever is more.
- "Out of range" at a follower that's so throughout the travel comes before "can't focus" at the
  slide. If its rays overflow, the slide itself is out of range.
- A slide is refused as `backward_travel` if its least exceeds its most, and otherwise as `bad_number`
  if either isn't finite.

**Edits**
- An edit that makes a circle is accepted, and the circle is reported when its setting is resolved.
- A surface's name is UTF-8, isn't blank, and differs from every other.
- A program has 2^63 ids for surfaces, and as many for zoom settings. A refused call may use one up.
  A lens that reaches the last refuses to add another.
- A surface is inserted and deleted with the gap behind it.
- A held length relies on its two ends, and a focus solve or a slide on its target, but none relies on
  the surfaces between. A shared rule counts even while every zoom setting overrides it.
- A flip applies to all zoom settings, and moves only the gaps between its two ends. A link to a gap
  or a material follows that piece of glass or air, a slide takes its travel along, and a copied
  curvature changes sign as needed.
- After a flip a held length covers the same gaps, unless it leads from an inner surface of the
  flipped run to one outside, when it keeps its two surfaces.
- A flip that's refused for its solves names the surfaces that have them.
- A refused freeze gives the first zoom setting in which the cell has no number. Only if there's none
  does it give the first in which a slide would move.
- To a freeze, 0 and -0 are the same value.
