# Reviews

## 2027-01-07, at d513a8e
Four bugs were found. The tolerance is 1 foot unless another is given.

**Tried in the built program, on a terminal:** the way back with undo and redo, nine fixes at 80 by 24, windows down to 1 by 1, CR LF, control and wide characters, links, a file that's cut short or replaced while open, a failing save, Ctrl-C and SIGHUP. No unsaved words were lost. With 2,001 clauses and 2,000 "except"s, a fix, a reversal and a save each took under half a second.

**Tried through a caller of its modules:** some 150 wordings, the 10-foot edge of the rule for ties, and sides of 1,000,000 feet. For 2,696 convex blocks that lacked a side, the way back and any acreage matched a separate calculation. Of 500,000 jumbled descriptions, none panicked, and the 238,630 that could be read were all reversed twice.

### Bugs
**1. A parcel that closes exactly is read as a tie, and a lot's acreage is given as its own.**

    Commencing at the well; thence East 660 feet; thence South 1320 feet; thence West 660 feet; thence North 1320 feet to the point of commencement. LESS the pump lot: Commencing at the well; thence East 300 feet to the point of beginning; thence East 50 feet; thence South 100 feet; thence West 50 feet; thence North 100 feet to the point of beginning.

- Right: a refusal and no acreage, as in the ticket's case 6, or else 19.885 acres. README.md says that a parcel is still read as a tie if it misses by more than 10 feet, and this one misses by 0.
- Seen: "0.115 acres (5,000 sq ft)", with no warning. So it is if the parcel ends `North 1320 feet along Elm Rd. EXCEPTING a well lot: Commencing at the point of commencement;`, or has `1320 feet, excepting`. With `1320 feet to the well. EXCEPTING`, it's 19.885 acres.

**2. An edge that runs "southerly" is drawn along something else's bearing.**

    Beginning at the well; thence North 900 feet; thence East 1250 feet; thence southerly 520 feet, from which an oak bears N 80 E.

- Right: clause 3 is refused, since it gives the edge no direction (rule 5). It is refused without the oak, and with "south" for "southerly".
- Seen: "Clause 3: N 80° E 520 ft". The way back is offered, and gives 16.906 acres. A reversal rewrites the oak's bearing as S 80 W. Likewise, `southerly, at right angles to a line bearing N 89 E, 520 feet` is drawn N 89° E, and `southerly 520 feet, leaving the road that runs east, to the canal` is drawn East.

**3. Reversing an outline that lacks its last side puts the last corner's words at another corner.**

    Beginning at the well; thence North 900 feet to a post; thence East 1250 feet to the barn; thence South 520 feet to the canal.

- Right: the canal stays 520 feet south of the barn, since a corner's words stay with that corner (rule 1). It does if the way back is added first.
- Seen, after Ctrl-R: `Beginning at the well; thence North 520 feet to the barn; thence West 1250 feet to a post; thence South 900 feet to the canal.` The well and the canal have changed places, and the notice only says to check words such as "upstream". NOTES.md lets the outline move by its gap, but not its corners swap names. Adding the way back now gives an acreage for a block that lies 1,306 feet from the real one.

**4. The way back is put into a later sentence, or into the middle of a phrase.** Each of these follows `Beginning at the well; thence North 900 feet; thence East 1250 feet; thence South 520 feet`. Press Ctrl-F and 1.

| The words | Seen |
|-|-|
| `to the canal.`, and on the next line `2. Term. Five years.` | `2; thence … to the point of beginning. Term. Five years.` |
| `to the canal. West Side Water District keeps an easement.` | `keeps an easement; thence …` |
| `to the canal. (See Exhibit A.) The rent is due yearly.` | `The rent is due yearly; thence …` |
| `to the canal; subject to, and excepting, all roads.` | `subject to; thence … to the point of beginning, and excepting, all roads.` |
| `to the canal, expressly excepting the well.` | `expressly; thence … to the point of beginning excepting the well.` |

- Right: straight after "canal", since the ticket puts it at the end of the last clause's sentence, and before any exception. The first three follow the rule for dots in NOTES.md, but the sentence has plainly ended. The figures are right in all five.

### For the owner to decide
These follow the rules as they're written, but could hurt a user.

- **Rounding can make the way back cross a sound block.** `thence North 1320 feet; thence East 150 feet; thence South 100 feet` is offered S 7°01' W 1,229.19 feet, "but crosses itself", and then has no acreage. S 7°00'34" W gives 2.445 acres. It happened to 28 of 108 narrow wedges, and 5 of the 2,696 blocks. The open question in NOTES.md leaves this case out. And at a tolerance of 0.1, the ticket's case 1 gets no way back, with no reason given.
- **The way back turns a misreading into an acreage,** where the miss used to expose it. A 300-foot tie that ends `to the "True Point of Beginning"` or `to true point of beginning` is read as an edge, so three sides of a 20-acre block come to 24.544 acres. `East 300 feet to a pin and 950 feet upstream` gives 4.890 acres for 20.377. The other misreadings that README.md names, such as `'Road 28'`, are offered it too.
- **Ground that the words leave out can be counted without warning.** A 20-acre block is still 20.000 acres with `1320 feet, excepting the north half`, `LESS the north 330 feet` or `(excepting the north 330 feet)`. With `EXCEPTING the north 330 feet and a homesite: …`, only the homesite is taken off, and nothing is said of the strip.
- **One slip gets past the 10-foot rule for ties.** The ticket's case 6, with "North 1230 feet" for 1320, is 0.115 acres.
- **An exception that's wholly outside the parcel can be taken off.** One that's `Beginning 1000 feet west of a pin at the point of beginning` is placed at the pin. At a tolerance of 10 feet, a 10-foot lane along the outside takes off 0.303 acres.
- **An abbreviation splits a name.** The way back gives `to Smith Bros; thence … to the point of beginning. Ranch.` A reversal puts `along the adj` and `Smith tract` in different clauses.
