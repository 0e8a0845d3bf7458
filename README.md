# Land Description Editor

A full-screen terminal editor that sketches a parcel from its written boundary as you type. It highlights the edge that the caret's clause describes, reports the acreage and how far the outline misses its start, and suggests single slips that would explain a miss.

    stet release -o out/parcel
    out/parcel north-block --tolerance 0.5

`north-block` is the parcel's folder, which is made when you first save. It holds `description.txt` and `sketch.svg`. The tolerance is in feet, and is 1 unless you choose another. The terminal should be at least 80 by 24, with a font that has braille.

Type or paste this:

    Beginning at the well;
    thence North 12 degrees East 640 feet to a post;
    thence South 78 degrees East 300 feet to the canal;
    thence South 12 degrees West 460 feet;
    thence North 78 degrees West 300 feet to the point of beginning.

It misses by 180 feet, so there's no acreage. Press Ctrl-F and then 2 to change 460 to 640, and it's 4.408 acres.

| Key | What it does |
|-|-|
| Ctrl-S | Saves the description and the sketch |
| Ctrl-R | Reverses the description, so that it goes round the other way |
| Ctrl-F | Chooses one of the suggested fixes |
| Ctrl-T | Sets the tolerance |
| Ctrl-Z, Ctrl-Y | Undo and redo |
| Ctrl-Q | Quits, and asks about unsaved changes |
| Ctrl-C | Quits at once, and keeps unsaved words in a new file such as `unsaved-1.txt` |

## Writing a clause
Each edge is a clause that begins with "thence", and has one direction and one distance in either order. Other prose may stand around them. Words about the corner come last, after "to", and anything in parentheses is passed over.

- **Directions:** `North 12 degrees 30 minutes East`, `N12°30'15"E`, `N. 12.5 deg. E.`, `N 12-30 E`, `due West` or `northeast`.
- **Distances:** `1,320.5 feet`, `640 ft` or `640'`, or a number of yards, meters, rods, chains, links, miles or inches.

The words that were read are bold, and the line above the keys says what they were read as. A clause that can't be read turns red, and the report says why.

**Tie lines, curves and excepted areas aren't understood.** A clause that says "curve", "arc" or the like of its edge is refused, but one "along the winding creek" is drawn straight. Every other "thence" is taken as an edge of the one parcel, even in a tie line ("Commencing at …") or an exception. **An exception isn't taken off the acreage.**

### Quoted names
A double quotation mark, straight or curly, that closes a quotation is never the mark for inches, so `along "Road 28"` and `to a cap stamped “LS 1234”` have no measure in them. A quotation opens with such a mark that comes after a space and straight before a letter or a digit, and closes at the next one. It doesn't run on past the words about the edge, or those about the corner. Any other mark after a number is inches or seconds, as in `5/8" rebar`, `36"` and `12°30'15"`.

**Inside a bearing, a closing mark is still seconds.** That keeps `"N 12°30'15" E"` whole, but `along "Row S 4" West 300 feet` is drawn as S 0°00'04" W. A comma doesn't mend it, so put the name in parentheses: `along the row ("Row S 4"), West 300 feet`.

**Single quotation marks aren't understood.** `along 'Road 28'` is read as 28 feet, so use double ones.

### Which measure is the length
A measure, which is a number and its unit, can be the edge's length only if both of these are so:

- Straight after it comes the end of the clause, punctuation, a parenthesis, a direction (even a rough one, such as "northerly"), or a linking word. Those are **across, along, and, at, containing, farther, following, further, more, on, over, parallel, running, through, to, toward** and **with**, and **in** before "a", "an", "the" or "all". The dot in "20 ft. road" or "20 FT. ROAD" and the hyphen in "20 foot-wide road" aren't punctuation.
- It doesn't come straight after "the", "said" or "its" and a compass word, as in "the east 330 feet" or "said easterly 330 feet".

An offset, such as "30 feet west of the canal", is never the length. A clause with no measure that can be its length is refused, as needing a distance.

Two lengths are never added up. If the words about the corner have a measure that could be a length, as in "30 feet to an iron pin and continuing 610 feet to the canal", the clause is refused as having a second distance. So it is for any measure between "continuing", "continues" or "then" and the next "to". Otherwise these are passed over there: an offset, a landmark's bearing and distance ("an oak bears N 40 E 30 feet"), and anything in parentheses.

Once the words about the corner have said "beginning", any later measure is passed over. But after "beginning of", one between "continuing", "continues" or "then" and the next "to" is still refused. So "to the beginning of a curve having a radius of 500 feet" is read, and "to the beginning of a ditch and continuing 610 feet" isn't. **"The point of beginning of this tract" is a "beginning of" too,** so a later "the then existing 20 foot road" is refused as a second distance. Leave out "of this tract", or put the road in parentheses.

The rule is simple, and **other wording may still be misread, so check what's read back.** For example, "North along an existing 20 ft. Road to the canal" is drawn 20 feet long. "North 30 feet to a pin and 610 feet upstream" and "North, crossing the ditch at 30 feet, to the canal" are each drawn 30 feet long.

### Which dots end a sentence
A new sentence starts the words about the corner, as "to" does. **The dot after a word of up to three letters can be taken the wrong way,** since it may or may not mark an abbreviation:

- In "along Almond Way. A post stands here", the dot doesn't end the sentence, so a reversal moves the post with the edge. Use a semicolon: "along Almond Way; a post stands here".
- In "along the adj. Smith tract", the dot does end it. So a direction or a distance after it isn't found, and a reversal leaves "Smith tract" at the corner. Write the word out: "along the adjoining Smith tract".

## What's proved
These are about the directions and distances as they were read. Reading them from the prose, and the trigonometry that turns each into a step east and north, are only tested.

- There's an acreage only if every clause was read, there are at least three edges, and they end within the tolerance of the start. A millionth of a foot for each edge is allowed for rounding.
- The area is that outline's, by the shoelace formula, with a straight line across any gap. It's exact until it's turned into square feet. Turning those into acres, and writing them, are only tested.
- If there's an acreage, the outline doesn't cross or touch itself:
  - Two edges that follow each other have only their corner in common, and no other two have any point in common, apart from the first and the last.
  - Those two only meet within the tolerance and a thousandth of a foot of both the start and the end. That isn't claimed if the end is within about a thousandth of a foot of the first edge and is also in line with it, give or take about a millionth of a foot for each edge, or if the same is so of the start and the last edge.
  - No other edge touches the line across the gap.
- No fix is offered while a clause can't be read, or once the outline closes, and there are never more than nine.
- The report and the fixes that the editor holds are always those of its current text and tolerance. Putting them on the screen and in the SVG is only tested.
- The editor only quits by itself if its words are those that it last read or wrote, or straight after the key that discards them. After Ctrl-C, a signal or a terminal error, it goes on to the step that rescues them. That this step keeps them is only tested.
- A save removes a file, writes the words, and only then writes their sketch, and the words don't count as saved until they've been written. Which files those are, and what's on the disk after a failure, are only tested.

That a sound outline does get its acreage is only tested.

## What's checked on every call
It's proved that these checks can't be skipped.

- Each suggested fix is made on a copy of the text, which is read again. The fix is dropped unless every clause can be read, and the edges end within the tolerance of the start. That the right slips are found is only tested.
- After a fix or a reversal, the editor is checked to hold exactly the new words. From that it's proved that the outline closes after any fix that's made. That a key chooses the fix that's shown beside it is only tested.
- A reversed description is read again, and refused unless it has the same distances and the opposite bearings, in the opposite order, and the same words at each corner. From that it's proved that two reversals that go through restore every bearing and distance exactly, and every corner's words. That they do go through, which words are about a corner, and what becomes of an edge's other words, such as "northerly", are only tested.

## What's only tested
Besides the examples, these run on generated input:

- **Outlines** with slanting edges are written out in words. Their crossings and areas are compared with a model that has none of the program's geometry (src/plat.tests).
- **Slips** of every kind are made in outlines that close. Each has to be undone, unless another change to the same words is as good, and the fixes are compared with a search of every slip (src/fixes.tests).
- **Quoted names** are put in each part of a clause, and mustn't change how it's read. Which marks are inches is compared with a model of the rule (src/clauses.tests).
- **Jumbled descriptions** that can be read have to be reversed, and reversed again (src/reversal.tests).
- **Sessions** of typing, undoing, reversing, fixing and saving, with a failing disk and a second editor, have to leave the screen as a new editor would draw it, and the files as a model says (src/view.tests).

The sketch's drawing is tested on examples. Saving is also tested with crashes, power cuts, a full disk and two editors at once. test/run.stet takes 2,002 clauses through the built program.

## Where things are
| In src/ | What it does |
|-|-|
| tokens, phrases, measures, pieces, calls, clauses | Read prose into courses |
| plane, course, segments, segment_proofs, survey, crossing_proofs | Geometry: the miss, crossings and area |
| plat, report | All that follows from a text, and the sentences that say it |
| reversal, slips, fixes | Rewrite the text |
| viewport, sketch, svg | Draw the outline |
| app, view, folder, main | The editor's state, its screen, its files and its start |
