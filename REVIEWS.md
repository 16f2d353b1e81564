# Reviews

## 2027-01-08, at f6b943c
Two bugs were found, both with an object about 10 m from a short lens. Neither gives a wrong number or
loses data. Lengths below are in mm.

### What was tried
All of it went through the C++ wrapper and a release build, from callers that aren't committed.
- About 116,000 slides with up to three followers, in lenses of round numbers, against exact
  arithmetic. Some travels ended at the answer, and some reached 1e308. Every answer agreed to 1e-6.
  About 40,000 freezes of copied gaps and held lengths in those lenses gave question 1 below.
- Random sessions without slides: 450,000 resolves against exact arithmetic, 64,000 freezes against the
  ticket's rules for reading back, 31,000 flips made twice, and 17,000 deletions. All agreed.
- By hand: cameras with objects from 1 m to 1e10 mm, merged positions, 8,000 telescopes that focus
  internally, an empty table, odd names and ids, eight threads copying one lens, and a caller with its
  own rounding mode and floating-point traps.
- A freeze takes under a second for 50,000 linked rows, or for 100,000 zoom settings. Flipping those
  rows takes 13 s, and building them 26 s, but no real lens is that long.

### Bug 1: an ordinary camera's freeze is refused for nothing but rounding
A 4 mm lens slides behind a fixed stop, to focus an object 10 m away on a fixed sensor.
```cpp
Lens design;
design.set_gap(object, 10000.0);
auto s = design.insert(image_plane, {"S", 0.0, Slide{0, 2}});
design.insert(image_plane, {"A", 0.25, 1.0, Material{"N-BK7", 1.5168}});
auto b = design.insert(image_plane, {"B", -0.25, Length{s, image_plane, 5.5}});
design.freeze(b, Column::gap);
```
**Right answer:** it's accepted, with B's gap fixed at 3.6995 and S's still 0.8005. With B frozen, just
one position focuses, and it's the same one. The ticket lets other values differ by rounding, and says
that every other freeze is accepted.

**What it did:** it threw `moves_slide`, "the freeze would move a slide, or lose its focus". Typing B's
number in by hand shifts S by 7.6e-9 mm. The same freeze is accepted with the object at 9, 11 or 12 m,
and refused at 10, 13, 14 or 15 m. Of 100 evenly spaced distances, 56 were refused from 10 to 20 m, and
92 from 20 to 50 m. For a like lens of 50 mm, 61 were refused from 100 to 300 m.

NOTES.md has its limit of 1e-9 as an open question. This counts as a bug because everyday designs meet
it, at distances that a designer can't predict. Freezing the slide first works, but gives up the slide.

### Bug 2: a slide says "can't focus" although the end of its travel focuses
A thin lens of focal length 10, where a gap that doesn't follow the slide holds a length from the object.
```cpp
Lens design;
design.set_gap(object, 10010.0);
design.insert(image_plane, {"P", 0.2, 0.0, Material{"glass", 1.5}});
auto q = design.insert(image_plane, {"Q"});
auto r = design.insert(image_plane, {"R", 0.0, Slide{0, 9.71}});
design.set_gap(q, Length{object, r, 10010.3});
```
**Right answer:** R's gap is 9.71. The image is exactly 10.01 behind the lens, since
1/10 - 1/10010 = 1/10.01, and Q's gap is 0.3. README.md allows an error of 1e-14 of each gap and total
that goes into a position, which is 1e-10 here, and says that "rounding loses no position at an end of
the travel". See also rule 9 in NOTES.md.

**What it did:** R's gap has the fault "can't focus", for a miss of 7e-13. With 0.3 typed for Q's gap,
it's 9.71. With Q's gap held at 0.1, 0.2 and so on to 3, and the answer at either end of the travel, 12
of the 60 cases were lost. With the object at 100,010, 24 were.

### For the owner to decide
1. **Should a slide have a number when rounding keeps its image from being sharp?** With an extreme
   magnification it has one, and an accepted freeze can then move the image. In the table below, the
   object's gap holds 10200.1 to the image plane. There's no fault, yet the image is at 10163.43 and the
   plane at 10159.86. Freezing the object's gap is accepted, and moves the image by 3.57. Of the 40,000
   random freezes, 16 moved a value by over 1e-6 of itself. None of those that I read could be built.

   | Surface | Curvature | Gap | Index |
   |-|-|-|-|
   | A | 0.05 | slides from 0 to 1e10 | 1.5 |
   | B | 0 | 100 | 1 |
   | C | -0.02 | copies A's with scale -1 | 2 |
   | D | -0.02 | holds 450 from B to the image plane | 1 |

2. **Should an id from a lens that was edited apart be refused?** Copy `design` to `trial`, insert X in
   `design` and Y in `trial`, and assign `design = trial`. Setting a gap by X's id then changes Y, with
   no warning. NOTES.md says that this may happen, but an optimizer that keeps its best trial could
   meet it.

## 2027-01-08, a second review, at 03689b8
One more bug was found. It's rare, but gives wrong numbers with no fault. The code is as it was for the
review above, whose bugs and questions still stand.

### What was tried
All of it went through the C++ wrapper and a release build, from callers that aren't committed.
- About 575,000 slides against exact arithmetic, many in light that's nearly parallel because a gap was
  typed to 4 to 17 digits, and many with an object at 1e10 to 1e30 in place of infinity. That gave
  bug 3. Positions beyond 10 m, or that depend on the inputs' last digits, weren't judged.
- 288,000 relays of up to four stages, each with its own slide or focus solve, some in oil or water.
  Those that focus were also tried in other units, with travels that end at the answer, with a dummy
  surface, flipped twice, and frozen a cell at a time. Four freezes were refused for a slight shift, as
  in bug 1. About 30 relays were a little off, and those that I read were like question 1.
- 30,000 lenses with the sensor frozen at the focus for infinity. In each, a sliding stop took the least
  of its travel, and a focus solve put the object at infinity.
- The false focus in parallel light that NOTES.md warns of. It appeared only once a beam had narrowed
  10 million times, which shouldn't hurt a user.
- The library in a host: lenses made, edited and freed on different threads, eight threads trading a
  best design, global and thread-local lenses, `fork` while busy, a fiber, a 32 KB stack and a shared
  object. All worked, and memory stayed at 3 MB through 300,000 rounds of edits, refusals and undo.
- Speed before and after the freeze was added. No resolve, copy or edit that I measured takes more
  instructions. README.md's example builds and runs.

### Bug 3: a slide with a wide-open travel skips its focus, and shows a position that doesn't focus
One lens makes the light parallel, and a second slides to focus it on a fixed sensor. The object is at
the first one's focus, 2400/37, typed to 13 digits. A travel can't be infinite, so 1e20 stands for
"no limit".
```cpp
Lens design;
design.set_gap(object, 64.86486486486);
auto a = design.insert(image_plane, {"A", 0.01, 6.0, Material{"glass", 1.5}});
design.insert(image_plane, {"B", -0.02, Length{a, image_plane, 75}});
design.insert(image_plane, {"C", 0.02, 4.0, Material{"F2", 1.62}});
design.insert(image_plane, {"D", -0.02, Slide{0, 1e20}});
```
**Right answer:** D's gap is 39.6957, B's is 25.3043, the focal length is 34.325, and the image is at 75.
That's the smallest position that focuses in exact arithmetic, as rule 9 in NOTES.md asks, and it isn't
delicate. The library gives it too with a travel up to 75 or 1e10, or with the object typed to 12 or 14
digits.

**What it did:** with no fault, D's gap is 1.87e15, B's is -1.87e15 and the focal length is 1.5e-12. The
image is at -1.87e15 and the image plane at 75, which breaks rule 8 as well. It's the same with a travel
up to 1e16 or `DBL_MAX`, and with one up to 1e15, D's gap is 1e15. Freezing D's gap is accepted, and keeps
the wrong number.

With A's gap at 0.1, 0.2 and so on to 10, and the object at the focus to 13 digits, 14 of the 100 lenses
were wrong. None was with 10 to 12 digits, or 14 to 17. Of the random slides, 699 skipped an ordinary
focus. All had travels up to 1e20 or more, and those that I read had a gap typed to 12 or 13 digits. None
did with a travel up to 200 or 1e10.
