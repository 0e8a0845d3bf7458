# Reviews

## 2027-01-07, at d513a8e
Four bugs were found. The tolerance is 1 foot unless another is given.

**Tried in the built program, on a terminal:** the way back with undo and redo, nine fixes at 80 by 24, windows down to 1 by 1, CR LF, control and wide characters, links, a file that's cut short or replaced while open, a failing save, Ctrl-C and SIGHUP. No unsaved words were lost. With 2,001 clauses and 2,000 "except"s, a fix, a reversal and a save each took under half a second.

**Tried through a caller of its modules:** some 150 wordings, the 10-foot edge of the rule for ties, and sides of 1,000,000 feet. For 2,696 convex blocks that lacked a side, the way back and any acreage matched a separate calculation. Of 500,000 jumbled descriptions, none panicked, and the 238,630 that could be read were all reversed twice.

### Bugs
**1. A parcel that closes exactly is read as a tie, and a lot's acreage is given as its own.**

    Commencing at the well; thence East 660 feet; thence South 1320 feet; thence West 660 feet; thence North 1320 feet to the point of commencement. LESS the pump lot: Commencing at the well; thence East 300 feet to the point of beginning; thence East 50 feet; thence South 100 feet; thence West 50 feet; thence North 100 feet to the point of beginning.

- Right: a refusal and no acreage, as in the ticket's case 6, or else 19.885 acres. README.md says that a parcel is still read as a tie if it misses by more than 10 feet, and this one misses by 0.
- Seen: "0.115 acres (5,000 sq ft)", with no warning. So it is if the parcel ends `North 1320 feet along Elm Rd. EXCEPTING a well lot: Commencing at the point of commencement;`, or has `1320 feet, excepting`. With `1320 feet to the well. EXCEPTING`, it's 19.885 acres.

**2. An edge that runs "southerly" is drawn along something else's bearing.**

    Beginning at the well; thence North 900 feet; thence East 1250 feet; thence southerly 520 feet, from which an oak bears N 80 E.

- Right: clause 3 is refused, since it gives the edge no direction (rule 5). It is refused without the oak, and with "south" for "southerly".
- Seen: "Clause 3: N 80° E 520 ft". The way back is offered, and gives 16.906 acres. A reversal rewrites the oak's bearing as S 80 W. Likewise, `southerly, at right angles to a line bearing N 89 E, 520 feet` is drawn N 89° E, and `southerly 520 feet, leaving the road that runs east, to the canal` is drawn East.

**3. Reversing an outline that lacks its last side puts the last corner's words at another corner.**

    Beginning at the well; thence North 900 feet to a post; thence East 1250 feet to the barn; thence South 520 feet to the canal.

- Right: the canal stays 520 feet south of the barn, since a corner's words stay with that corner (rule 1). It does if the way back is added first.
- Seen, after Ctrl-R: `Beginning at the well; thence North 520 feet to the barn; thence West 1250 feet to a post; thence South 900 feet to the canal.` The well and the canal have changed places, and the notice only says to check words such as "upstream". NOTES.md lets the outline move by its gap, but not its corners swap names. Adding the way back now gives an acreage for a block that lies 1,306 feet from the real one.

**4. The way back is put into a later sentence, or into the middle of a phrase.** Each of these follows `Beginning at the well; thence North 900 feet; thence East 1250 feet; thence South 520 feet`. Press Ctrl-F and 1.

| The words | Seen |
|-|-|
| `to the canal.`, and on the next line `2. Term. Five years.` | `2; thence … to the point of beginning. Term. Five years.` |
| `to the canal. West Side Water District keeps an easement.` | `keeps an easement; thence …` |
| `to the canal. (See Exhibit A.) The rent is due yearly.` | `The rent is due yearly; thence …` |
| `to the canal; subject to, and excepting, all roads.` | `subject to; thence … to the point of beginning, and excepting, all roads.` |
| `to the canal, expressly excepting the well.` | `expressly; thence … to the point of beginning excepting the well.` |

- Right: straight after "canal", since the ticket puts it at the end of the last clause's sentence, and before any exception. The first three follow the rule for dots in NOTES.md, but the sentence has plainly ended. The figures are right in all five.

### For the owner to decide
These follow the rules as they're written, but could hurt a user.

- **Rounding can make the way back cross a sound block.** `thence North 1320 feet; thence East 150 feet; thence South 100 feet` is offered S 7°01' W 1,229.19 feet, "but crosses itself", and then has no acreage. S 7°00'34" W gives 2.445 acres. It happened to 28 of 108 narrow wedges, and 5 of the 2,696 blocks. The open question in NOTES.md leaves this case out. And at a tolerance of 0.1, the ticket's case 1 gets no way back, with no reason given.
- **The way back turns a misreading into an acreage,** where the miss used to expose it. A 300-foot tie that ends `to the "True Point of Beginning"` or `to true point of beginning` is read as an edge, so three sides of a 20-acre block come to 24.544 acres. `East 300 feet to a pin and 950 feet upstream` gives 4.890 acres for 20.377. The other misreadings that README.md names, such as `'Road 28'`, are offered it too.
- **Ground that the words leave out can be counted without warning.** A 20-acre block is still 20.000 acres with `1320 feet, excepting the north half`, `LESS the north 330 feet` or `(excepting the north 330 feet)`. With `EXCEPTING the north 330 feet and a homesite: …`, only the homesite is taken off, and nothing is said of the strip.
- **One slip gets past the 10-foot rule for ties.** The ticket's case 6, with "North 1230 feet" for 1320, is 0.115 acres.
- **An exception that's wholly outside the parcel can be taken off.** One that's `Beginning 1000 feet west of a pin at the point of beginning` is placed at the pin. At a tolerance of 10 feet, a 10-foot lane along the outside takes off 0.303 acres.
- **An abbreviation splits a name.** The way back gives `to Smith Bros; thence … to the point of beginning. Ranch.` A reversal puts `along the adj` and `Smith tract` in different clauses.

## 2027-01-07, a second review, at 739caac
Seven more bugs were found, and are numbered on from those above. Each was seen in the built program, at a tolerance of 1 foot.

**Tried on a terminal:** keys, pastes and Ctrl-C in dialogs, undo across a reversal and typing, editing keys, tabs, a byte order mark, a file that isn't UTF-8, and quitting after something else changed the file. 9,000 random keys, with resizing, on ties and sides from a millionth of a foot to 1,000,000 feet, caused no panic, and each saved sketch was well-formed. Typing keeps up in a 100 KB lease. A paste that comes as single keys takes 1 second for 100 clauses, and 18 for 400.

**Tried through a caller of its modules:** some 110 wordings in the style of deeds and leases. For 5,000 irregular parcels, each with a tie and up to three exceptions, the net area or the exception at fault matched a separate calculation. Each of 2,262 slips, in bearings written to the second or in distances, was offered a fix in the right clause.

### Bugs
"The block" is this one, of 20.000 acres:

    Beginning at the well; thence East 660 feet; thence South 1320 feet; thence West 660 feet; thence North 1320 feet to the point of beginning.

**5. A reversal moves a boundary to the other side of the canal.** It turns around compass words that don't say which way the edge is walked, and misses some that do. Put these in the block, and press Ctrl-R.

| Clause | Its words | Seen |
|-|-|-|
| 2 | `South 1320 feet along a line parallel with and distant westerly 30 feet from the canal` | `distant easterly 30 feet from the canal` |
| 2 | `South 1320 feet along the most easterly and oldest row` | `the most westerly and oldest row` |
| 2 | `South 1320 feet along the canal, which flows southerly, to a post` | `which flows northerly` |
| 3 | `S 90 W 660 feet along the land sold by West in 1985` | `sold by East in 1985` |
| 2 | `southerly past the barn, S 0 E 1320 feet` | `southerly past the barn, N 0 W 1320 feet` |

- Right: in the first four, only the edge's own direction turns, since the reversed words have to describe the same ground. The last becomes "northerly", as NOTES.md says. So should `southerly toward the canal`.
- The notice only says to check words such as "upstream", and those in parentheses.

**6. Ground that isn't excepted is taken off, if "except" was said of something else.** Add this to the block:

    EXCEPTING all oil and gas. SUBJECT TO a road easement: Beginning at the point of beginning; thence East 60 feet; thence South 1320 feet; thence West 60 feet; thence North 1320 feet to the point of beginning.

- Right: 20.000 acres, or a refusal, which is what it gets without the oil and gas. The words except no ground.
- Seen: "18.182 acres (792,000 sq ft): 20.000 less 1.818 excepted", and the saved sketch says that it's taken off. So it is with `Tenant pays all costs except taxes. The lease includes the lane: Beginning …`. This follows README.md's rule for parts, but the acreage is plainly wrong.

**7. An edge that says it follows a curve is drawn straight, and gets an acreage.** Make the block's clause 2 `South 1320 feet to a post along a 700 foot radius curve`.

- Right: it's refused, as README.md says of a clause that says "curve" of its edge, and as `to a post along a tangent curve` is.
- Seen: 20.000 acres, with no warning, though that curve would add 10.3. So it is with `along a non-tangent curve`, `along a long, gentle curve` and `to a post, curving to the left`.

**8. A "thence" in parentheses is drawn as an edge, and a reversal garbles the words.** Make the block's clause 2 `South 1320 feet to a post (the old deed says thence South 1300 feet)`.

- Right: 20.000 acres, as without that "thence", since README.md says that anything in parentheses is passed over. Or else a refusal.
- Seen: five edges, and a miss of 1,300 feet. The fix rewrites the old deed's figure as `0.1300 feet`, for 20.002 acres. Ctrl-R gives `thence East 660 feet thence North 1300 feet) to a post (the old deed says; thence North 1320 feet`.

**9. An offset is taken for the edge's length.**

    Beginning at the well; thence North 900 feet; thence East 1250 feet; thence South along a line 30 feet, more or less, from the canal to a post.

- Right: clause 3 is refused as needing a distance, as it is without "more or less". README.md says that an offset is never the length.
- Seen: "Clause 3: South 30 ft", and the way back gives 13.342 acres. So it is with `30 feet to the west of the canal` and `30 feet at right angles from the canal`.

**10. A direction that should be refused is guessed at.** As the block's clause 2, each of these is drawn due South, and gives 20.000 acres.

| The words | Right, by NOTES.md |
|-|-|
| `S. Twelve E. 1320 feet` or `South, Twelve East, 1320 feet` | An angle in words is refused, as `S. twelve E.` is |
| `SOUTH AND WEST ALONG THE CANAL 1320 FEET` | It's refused, as it is in lower case (rule 5) |
| `north past the barn, S 0 E 1320 feet` | A compass word over 45 degrees from the bearing is a second direction, as it is with "along" for "past" |

**11. A reversal jumbles the numbers of numbered clauses.** Put `(1)` to `(4)` before the block's four "thence"s, and press Ctrl-R.

- Right: they still run 1, 2, 3, 4, or else each number stays with its edge. NOTES.md allows for numbered clauses.
- Seen: `(1) thence South 1320 feet; (4) thence East 660 feet; (3) thence North 1320 feet; (2) thence West 660 feet`, which is neither. So it is with `1)` to `4)`.

### For the owner to decide
These follow the rules as they're written, but could hurt a user.

- **A first side with no "thence" is dropped without warning.** `Beginning at the well and running North 900 feet; thence East 1250 feet; thence South 520 feet; thence West 300 feet.` is 9.250 acres after the way back. With "running thence North", it's 19.065.
- **An exception in the parcel's opening words is reported as the parcel.** `All of Lot 4, EXCEPTING a homesite: Beginning at the well; …`, with sides of 200 and 250 feet, is "1.148 acres". That's the only ground that isn't leased.
- **Mentioning a point of beginning counts as arriving.** After "Commencing", a first side that runs `to the point of beginning of the Smith tract` becomes a tie. And the ticket's case 1 gets no way back, and no reason, if `The pump at the point of beginning is shared.` follows it.
