# Land Description Editor

A full-screen terminal editor that sketches a parcel from its written boundary as you type. It highlights the edge that the caret's clause describes, reports the acreage less any exceptions and how far the outline misses its start, suggests single slips that would explain a miss, and offers the way back as a last clause.

    stet release -o out/parcel
    out/parcel north-block --tolerance 0.5

`north-block` is the parcel's folder, which is made when you first save. It holds `description.txt` and `sketch.svg`. The tolerance is in feet, and is 1 unless you choose another. The terminal should be at least 80 by 24, with a font that has braille.

Type or paste this:

    Beginning at the well;
    thence North 12 degrees East 640 feet to a post;
    thence South 78 degrees East 300 feet to the canal;
    thence South 12 degrees West 460 feet;
    thence North 78 degrees West 300 feet to the point of beginning.

It misses by 180 feet, so there's no acreage. Press Ctrl-F and then 2 to change 460 to 640, and it's 4.408 acres.

| Key | What it does |
|-|-|
| Ctrl-S | Saves the description and the sketch |
| Ctrl-R | Reverses the description, so that each outline goes round the other way |
| Ctrl-F | Chooses one of the suggested fixes, such as the way back |
| Ctrl-T | Sets the tolerance |
| Ctrl-Z, Ctrl-Y | Undo and redo |
| Ctrl-Q | Quits, and asks about unsaved changes |
| Ctrl-C | Quits at once, and keeps unsaved words in a new file such as `unsaved-1.txt` |

## Writing a clause
Each edge is a clause that begins with "thence", and has one direction and one distance in either order. Other prose may stand around them. Words about the corner come last, after "to", and anything in parentheses is passed over, unless it has a "thence". Some wording is misread without warning, so see "Other limits" too.

- **Directions:** `North 12 degrees 30 minutes East`, `N12°30'15"E`, `N. 12.5 deg. E.`, `N 12-30 E`, `due West` or `northeast`. Degrees with a minus sign, as in `N -12 E`, are refused, but the hyphen in `N-12 E` or `N - 12 E` is no sign. Write `N 12 W`.
- **Distances:** `1,320.5 feet`, `640 ft` or `640'`, or a number of yards, meters, rods, chains, links, miles or inches.

The words that were read are bold, and the line above the keys says what they were read as. A clause that can't be read turns red, and the report says why.

A word such as "southerly" is no direction by itself. Where Ctrl-R would turn it (see below), it's refused as a second direction if it's over 45 degrees from the direction that's read. So it is if that direction comes last, and other words part it from the distance, as in "southerly 520 feet, from which an oak bears S 10 E". **Anywhere else it's passed over,** so "along the canal southerly, 520 feet, from which an oak bears N 80 E" is drawn along the oak's bearing. Give each edge its own direction, and put a landmark's after "to" or in parentheses.

**Curves aren't understood.** A clause is refused if the words about its edge have "curve", "arc", "radius" or the like. So it is if those about its corner have "curving" straight after a comma or "and", or such a word between "along", "following" or "around" and the next "to", "beginning" or end of a sentence. **"Along the winding creek" and "to a post on a curve" are still drawn straight,** so say "along a curve" of an edge that bends. And "to a post along the canal, where the road curves" is refused, so put such a remark in parentheses.

### Quoted names
A double quotation mark, straight or curly, that closes a quotation is never the mark for inches, so `along "Road 28"` and `to a cap stamped “LS 1234”` have no measure in them. A quotation opens with such a mark that comes after a space and straight before a letter or a digit, and closes at the next one. It doesn't run on past the words about the edge, or those about the corner. Any other mark after a number is inches or seconds, as in `5/8" rebar`, `36"` and `12°30'15"`.

**Inside a bearing, a closing mark is still seconds.** That keeps `"N 12°30'15" E"` whole, but `along "Row S 4" West 300 feet` is drawn as S 0°00'04" W. A comma doesn't mend it, so put the name in parentheses: `along the row ("Row S 4"), West 300 feet`.

**Single quotation marks aren't understood.** `along 'Road 28'` is read as 28 feet, so use double ones.

### Which measure is the length
A measure, which is a number and its unit, can be the edge's length only if both of these are so:

- Straight after it comes the end of the clause, punctuation, a parenthesis, a direction (even a rough one, such as "northerly"), or a linking word. Those are **across, along, and, at, containing, farther, following, further, more, on, over, parallel, running, through, to, toward** and **with**, and **in** before "a", "an", "the" or "all". The dot in "20 ft. road" or "20 FT. ROAD" and the hyphen in "20 foot-wide road" aren't punctuation.
- It doesn't come straight after "the", "said" or "its" and a compass word, as in "the east 330 feet" or "said easterly 330 feet".

An offset that's worded like "30 feet west of the canal" or "30 feet from the canal" isn't the length. A clause with no measure that can be its length is refused, as needing a distance.

Two lengths are never added up. If the words about the corner have a measure that could be a length, as in "30 feet to an iron pin and continuing 610 feet to the canal", the clause is refused as having a second distance. So it is for any measure between "continuing", "continues" or "then" and the next "to". Otherwise these are passed over there: an offset, a landmark's bearing and distance ("an oak bears N 40 E 30 feet"), and anything in parentheses.

Once the words about the corner have said "beginning", any later measure is passed over, unless it carries on a tie (see below). But after "beginning of", one between "continuing", "continues" or "then" and the next "to" is still refused. So "to the beginning of a curve having a radius of 500 feet" is read, and "to the beginning of a ditch and continuing 610 feet" isn't. **"The point of beginning of this tract" is a "beginning of" too,** so a later "the then existing 20 foot road" is refused as a second distance. Leave out "of this tract", or put the road in parentheses.

The rule is simple, and **other wording may still be misread, so check what's read back.** For example, "North along an existing 20 ft. Road to the canal" is drawn 20 feet long. "North 30 feet to a pin and 610 feet upstream" and "North, crossing the ditch at 30 feet, to the canal" are each drawn 30 feet long.

### Which dots end a sentence
A new sentence starts the words about the corner, as "to" does. **The dot after a word of up to three letters can be taken the wrong way,** since it may or may not mark an abbreviation:

- In "along Almond Way. A post stands here", the dot doesn't end the sentence, so a reversal moves the post with the edge. Use a semicolon: "along Almond Way; a post stands here".
- In "along the adj. Smith tract", the dot does end it. So a direction or a distance after it isn't found, and a reversal leaves "Smith tract" at the corner. Write the word out: "along the adjoining Smith tract".

## Reversing
Ctrl-R is refused while any outline both misses by more than the tolerance and ends with a clause that doesn't arrive (see below), so close it first. **One that says it arrives is reversed however far it misses,** and then lies that far from where it did. Mend the miss first.

A reversal turns each edge's own direction around. It turns another compass word about that edge if, and only if, it's:

- straight after "thence", "running", "continuing", "due" or a comma,
- straight before "direction",
- next to the edge's direction or length, with no comma between, or
- joined by "and" to one that's turned.

Even there, it leaves a name alone, and a word that places something, as in "westerly of" or "westerly 30 feet from". **The rule goes by the neighboring words, so read the result:**

- "Along Elm Road northerly, N 12 E" keeps its "northerly". Write "thence northerly along Elm Road".
- "Along a ditch running southerly" is turned, though it's the ditch that runs. So is a name that doesn't look like one, as in "the seller, West, in 1985". Either is refused as a second direction if it points another way than the edge. Put such words in parentheses.
- In capitals, a word may be taken for a name, as in "ALONG THE CANAL SOUTH S 5 E". Write "THENCE SOUTHERLY ALONG THE CANAL".
- "Nly", "upstream", "left", "from said post", the words about a corner and anything in parentheses are never changed.

A plain compass word, such as "west", "SW" or "S.W.", is part of a name if a number with no unit comes straight after it, as in "SW 1/4", "W½", "NW/4", "northwest one-quarter", "East 14th Street" or "E-4". Spaces, a dot or a hyphen may come between the two. That doesn't apply to the edge's own direction, to a word such as "southerly", or to one that's straight after "thence", "running", "continuing" or "due". This rule has limits too:

- **A name that ends in its compass word, straight before the length, can still be turned,** so "R-17-E 1320 feet" becomes "R-17-W 1320 feet". Put a comma after the name, as in "S 0 E along R-17-E, 1320 feet", or give the length first.
- So can a name whose number seems to have a unit, as in "Lot 4, W½ chain link fence", and the "N" of "Lot 4, N and W 1/2". Write "Lot 4, the W½" and "Lot 4, the N and W 1/2".
- "Leaving the road, south 3 rows" keeps its "south", since only lengths have units. Write "southerly".
- It doesn't keep a name from being read as a direction. "South 1320 feet along Lot 4, SW 1/4" and "S 0 E 1320 feet along Lot 4, W. ½" are refused, and **with no other direction, "along Lot 4, S. ½" is drawn South.** Put "the" before the name.

The dot of "ft." moves with its word, unless it ends a sentence. So an "ft." that moves away from a sentence's end becomes "ft". Write "feet" to avoid that.

## The way back
If you know every side but the last, leave that one out:

    Beginning at the well; thence North 900 feet; thence East 1250 feet; thence South 520 feet to the canal.

Press Ctrl-F and then 1, and it ends `to the canal; thence S 73°05' W 1,306.48 feet to the point of beginning.` That's 20.377 acres. One Ctrl-Z takes the clause out again.

It's offered if the outline that's reported misses its start, has three edges or more, and ends with a clause that doesn't arrive (see below). The bearing is to the nearest minute, and the distance to the nearest hundredth of a foot. It says "the true point of beginning" if that part's tie does. It's listed after the slips, or in place of the ninth, and says if the outline then crosses itself. **It closes the gap whatever caused it, so check the other sides first.**

**It isn't offered if those rounded figures would still miss by more than the tolerance.** At 1 foot, that can happen once the miss is over about 6,875 feet, and at 0 it nearly always does on a slant. A larger tolerance brings it back. **The rounding can also make a narrow block cross itself.** Then write its bearing to the second yourself.

The clause goes at what's taken for the end of the last clause's sentence, and before any exception, along with words such as the "save and" of "save and except". That sentence ends at a blank line, or by the rule for dots above. So the clause comes after the acres in "to Elm Rd. Containing 4.4 acres", and **straight after "Calif" in "to the Calif. Aqueduct".**

## Ties and exceptions
    Commencing at the northwest corner of Section 9;
    thence South 30 feet to the true point of beginning;
    thence East 660 feet to a post;
    thence South 1320 feet;
    thence West 660 feet;
    thence North 1320 feet to the true point of beginning.
    EXCEPTING a homesite: Beginning at the true point of beginning;
    thence East 200 feet;
    thence South 250 feet to a pin;
    thence West 200 feet;
    thence North 250 feet to the point of beginning.

Clause 1 is a tie, 2 to 5 are the parcel, and 6 to 9 are exception 1. It's "18.852 acres (821,200 sq ft): 20.000 less 1.148 excepted". Each figure is rounded separately.

**There's only one parcel.** Give another its own folder. The clause that returns to the point of beginning is refused if more follow it, unless they're an exception's. A tie of three or more clauses that ends within 10 feet of its own start is really an outline, so its last clause is refused too. **But a parcel that misses by more than 10 feet is still read as a tie to what follows,** if it has no tie, and opens with "commencing" or returns to the "true" point of beginning. Start what follows with "EXCEPTING". And a real tie can't end that near its start, unless it has just one or two clauses.

**Parts.** "Except" or "excepting", in the words about a corner or in an exception's opening words, starts an exception. What comes before the first is the parcel. Each part has opening words, perhaps a tie, and an outline. **Anywhere else those two words are passed over without warning,** so write "1320 feet; excepting …" with a semicolon, and not a comma. In the wording below, capitals don't matter, parentheses are passed over, "said" or "the said" may stand for "the", and "place" for "point".

**Ties.** A clause *arrives* if the words about its corner have "the point of beginning" or "the true point of beginning" straight after "to", "at", "and", "being" or a comma. **A name in quotation marks doesn't arrive,** so a tie that ends `to the "True Point of Beginning"` is read as edges of the outline. A part's first arrival ends a tie if it isn't the part's last clause, and either it says "true" or the part's opening words say "commencing". Any other arrival before a part's last clause is refused. At the corner that ends a tie, a measure between "continuing", "continues" or "then" and the next "to" is a second distance, even after "beginning". A tie only places its outline, and may cross anything. No fix or reversal changes it, so **a slip in a tie isn't found.**

**Exceptions.** An exception's opening words have to say one of these, and not both:

- "at the point of beginning", with or without "true", which is where the parcel's outline starts.
- "at the point of commencement", which is where the parcel's first clause starts.

Nothing else in those words moves its start, so "100 feet east of a pin at the point of beginning" starts at the pin. To start anywhere else, use a tie. **An exception with no clauses, such as "EXCEPTING the north 30 feet", isn't taken off,** and the report says so.

An exception's clauses are *parted* from their "except" if its opening words say "subject to", or if a dot ends a sentence in them and the next word isn't "Beginning", "Commencing" or "Thence". The first is then refused, since they may not be what's excepted. If they are, write "EXCEPTING all oil and gas. ALSO EXCEPTING the lane: Beginning …". **An easement is still taken off after "EXCEPTING all oil and gas; together with an easement:",** or after a dot that isn't taken to end a sentence, as in "GAS. TENANT HAS" or "gas. West Side Water has". Give an easement's clauses their own folder.

**Acreage.** Every clause has to be read, and every outline has to close and not cross itself. An exception may touch the parcel's edges, or another exception's. Its area outside the parcel is added to the area that it shares with each earlier exception. If that's over its allowance, which is 1 square foot plus the tolerance times its longest edge, there's no acreage. Otherwise its whole area is taken off. There's no acreage if nothing is left.

The report names the first part at fault. The gap and the fixes are that part's, or else the parcel's. A fix is judged by its own outline alone, so it may leave an exception outside the parcel.

**Sketches.** The parcel is solid, ties are dashed and exceptions are dotted. On screen, ties only count toward the scale while the caret is in one. The saved sketch shows them whole, and says what's taken off and what isn't.

## Other limits
**None of these gets a warning.**

| These words | What happens | Instead |
|-|-|-|
| "Beginning at the well and running North 900 feet" | A side with no "thence" is dropped | Write "running thence North 900 feet" |
| "(the old deed says thence South 1300 feet)" | It's drawn as an edge, and a reversal garbles it | Leave "thence" out of parentheses |
| "along a line 30 feet, more or less, from the canal", "30 feet to the west of" or "30 feet at right angles from" | In a clause with no length, the offset is taken for it | Give the length, and put the offset in parentheses |
| "S. Twelve E.", "South, Twelve East" or "SOUTH AND WEST" | It's drawn due South | Write the angle in digits: "S 12 E" |
| "north past the barn, S 0 E" | A plain compass word before a word such as "past" isn't compared with the bearing | Write "northerly", or put a comma after "north" |
| "along the canal north, S 0 E" | A plain compass word that Ctrl-R leaves alone may point against the bearing, so this is drawn South | Write "thence north along the canal", which is compared with the bearing |
| "(1) thence …; (2) thence …" | A reversal jumbles the numbers | Number the clauses after reversing |
| "to the point of beginning of the Smith tract", or a later "The pump at the point of beginning is shared" | The clause arrives. So it may end a tie, gets no way back and doesn't stop Ctrl-R | Put the mention in parentheses |
| "to true point of beginning", or any other misreading | The miss that would show it is closed by the way back, for a wrong acreage | Write "to the true point of beginning", and check each clause first |
| "Commencing … to the point of commencement. LESS a lot: …", where the lot has a tie | Even a parcel that closes exactly becomes part of that tie, and the lot's acreage is given. So it does after an "excepting" that's passed over | Write "to the point of commencement. EXCEPTING a lot: …" |
| "1320 feet, excepting the north half", "LESS the north 330 feet", "(excepting …)" or the strip in "EXCEPTING the north 330 feet and a homesite: …" | That ground is still counted | Give each piece its own "; excepting" and its own clauses |
| "All of Lot 4, EXCEPTING a homesite: Beginning …" | The homesite is reported as the parcel | Give the parcel's own clauses first |
| "Beginning 1000 feet west of a pin at the point of beginning", or a lane outside the parcel that's no wider than the tolerance | An exception that's wholly outside the parcel is taken off | Place it with a tie, and keep the tolerance small |
| "to the canal." before "2. Term.", "West Side Water" or "(See Exhibit A.)" | The way back goes into that later sentence | Leave a blank line after "canal." |
| "to the canal, expressly excepting" or "; subject to, and excepting" | The way back goes into the middle of the phrase | Write "to the canal. Excepting …" |
| "to Smith Bros. Ranch" | The way back or a reversal can split a name at its dot | Write "Brothers" |

## What's proved
These are about the directions and distances as they were read. Reading them from the prose is only tested, and so is deciding which clauses are a tie or an exception. **So words that are misread can still get a wrong acreage.** Also only tested are the trigonometry that turns a clause into an edge, and all that's written or drawn on the screen and in the saved sketch.

- There's an acreage only if every clause of every part was read, and each outline has at least three edges, which end within the tolerance of its start. An exception with no clauses needs no outline. A millionth of a foot for each edge is allowed for rounding.
- A part's gap and area come from its outline's clauses, and its tie has no say in them. The area is by the shoelace formula, with a straight line across any gap. It's exact until it's turned into square feet.
- The acreage is the parcel's area less the whole area of each exception, and something is left after any are taken off. Turning square feet into acres is only tested.
- There's an acreage only if what's measured as outside the parcel or shared is within each exception's allowance, give or take a millionth of a square foot. **Placing the outlines and measuring that ground are only tested.**
- The part that's held to be at fault breaks one of the rules for an acreage, and no earlier part does. The reason that's given is only tested.
- If there's an acreage, no outline crosses or touches itself, except where its last edge comes back to its first:
  - Two edges that follow each other have only their corner in common, and no other two have any point in common, apart from the first and the last.
  - The first and last edges only meet near both the start and the end: within the tolerance, plus a thousandth of a foot. That isn't claimed if the outline ends on its first edge, or starts on its last, give or take rounding.
  - No other edge touches the line across the gap.
- No fix is offered while a clause in any part can't be read, or once the outline that's reported closes, and there are never more than nine.
- The way back is only ever the last fix. Making it adds words in one place, and changes no others. The rest is only tested: when it's offered, what it says, where it goes, that the other clauses are still read the same way, and that one Ctrl-Z takes it out.
- A reversal is refused, and changes no words, while any outline both misses by more than the tolerance and ends with a clause that doesn't arrive. Which clauses arrive, and which part is named, are only tested.
- The report and the fixes that the editor holds are always those of its current text and tolerance.
- The editor only quits by itself if there are no unsaved changes, or straight after the key that discards them. If it's told of an interruption or a terminal error, it tries to rescue the words. That Ctrl-C and signals count as interruptions, and that the rescue keeps the words, are only tested.
- A save writes the words before their sketch, and they don't count as saved until they've been written. Which files it writes and removes, and what's on the disk after a failure, are only tested.

That a sound outline does get its acreage is only tested.

## What's checked on every call
It's proved that these checks can't be skipped.

- Each suggested fix, including the way back, is made on a copy of the text, which is read again. The fix is dropped unless every clause can be read, every tie has the same lines, and its own outline's edges end within the tolerance of their start. That the right slips are found is only tested.
- After a fix or a reversal, the editor is checked to hold exactly the new words. From that it's proved that its outline closes after any fix that's made. That a key chooses the fix that's shown beside it is only tested.
- A reversed description is read again. It's refused unless each tie has the same bearings and distances, and each outline has the same distances and the opposite bearings, in the opposite order. From that it's proved that two reversals that go through restore every bearing and distance exactly, in every part. That they do go through, and what becomes of an edge's other words, such as "northerly", are only tested.
- A reversal is also refused if it changes a part's opening words or a corner's words, so two reversals restore those too. Finding those words is only tested. The check takes the last corner to be the start, and leaves out the punctuation around a corner's words.

## What's only tested
Besides the examples, these run on generated input:

- **Outlines** with slanting edges are written out in words. Their crossings and areas are compared with a model that has none of the program's geometry (src/plat.tests).
- **Ties and exceptions** are laid out on a grid, at any slant, and written out in words. The net area or the exception at fault is compared with a count of the grid's squares (src/plat.tests), and so is the ground that two outlines share (src/overlap.tests).
- **Slips** of every kind are made in outlines that close. Each has to be undone, unless another change to the same words is as good, and those that are found are compared with a search of every slip (src/fixes.tests).
- **Outlines that lack a side,** with jumbled words after the last clause, have to be offered the way back. It has to close them, and leave every other clause read as it was (src/fixes.tests).
- **Quoted names** are put in each part of a clause, and mustn't change how it's read. Which marks are inches is compared with a model of the rule (src/clauses.tests).
- **Compass words and dots** are put all through a clause, each marked with what a reversal should do to it. So is a compass word before each kind of number, with a unit and without. The reversed words have to be exactly those (src/reversal.tests). A word such as "southerly" is tried against the direction in each kind of place (src/calls.tests).
- **Words about a curve,** and **an exception's opening words,** are put in any order, and compared with models of their rules (src/clauses.tests and src/parts.tests).
- **Jumbled descriptions** that can be read have to have their words reversed, and reversed again. A reversal mustn't change whether an outline has to be closed first (src/reversal.tests).
- **Sessions** of typing, undoing, reversing, fixing and saving, with a failing disk and a second editor, have to leave the screen as a new editor would draw it, and the files as a model says (src/view.tests).

The sketch's drawing is tested on examples. Saving is also tested with crashes, power cuts, a full disk and two editors at once. test/run.stet takes 2,002 clauses through the built program, alone and with 400 exceptions.

## Where things are
| In src/ | What it does |
|-|-|
| tokens, phrases, measures, pieces, numbers, calls, headings, beginnings, clauses, parts | Read prose into parts and their courses |
| plane, course, segments, segment_proofs, survey, crossing_proofs, overlap | Geometry: the miss, crossings, area and shared ground |
| tract, strays | Lay each part out on the ground, and hold an exception to its allowance |
| plat, report | All that follows from a text, and the sentences that say it |
| reversal, slips, fixes | Rewrite the text |
| strokes, viewport, sketch, svg | Draw the ties and outlines |
| app, view, folder, main | The editor's state, its screen, its files and its start |
