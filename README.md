# Land Description Editor

This is a full-screen terminal editor for the written boundary of a piece of land, such as a block that a grower leases out. As you type, it sketches the parcel and highlights the edge that the caret's clause describes. It reports the acreage, and how far the outline misses its start. If the outline doesn't close, it suggests single slips that would explain the miss, or offers the way back as a last clause.

## Running it
Build the program, and give it a folder for the parcel:

    stet release -o out/parcel
    out/parcel north-block --tolerance 0.5

The folder is made when you first save, and holds `description.txt` and `sketch.svg`. The tolerance is how many feet the outline may miss its start by, and is 1 unless you choose another. The terminal should be at least 80 by 24, with a font that has braille.

Type or paste this:

    Beginning at the well;
    thence North 12 degrees East 640 feet to a post;
    thence South 78 degrees East 300 feet to the canal;
    thence South 12 degrees West 460 feet;
    thence North 78 degrees West 300 feet to the point of beginning.

It misses by 180 feet, so there's no acreage. Press Ctrl-F and then 2 to change 460 to 640, and it's 4.408 acres.

| Key | What it does |
|-|-|
| Ctrl-S | Saves the description and the sketch |
| Ctrl-R | Reverses the description, so that each outline goes round the other way |
| Ctrl-F | Chooses one of the suggested fixes, such as the way back |
| Ctrl-T | Sets the tolerance |
| Ctrl-Z, Ctrl-Y | Undo and redo |
| Ctrl-Q | Quits, and asks about unsaved changes |
| Ctrl-C | Quits at once, and keeps unsaved words in a new file such as `unsaved-1.txt` |

The words that were read are bold, and the line above the keys says what they were read as. A clause that can't be read turns red, and the report says why. Some wording is misread without warning, so check what's read back, and see [Limits](#limits).

## What's proved and what's only tested
A description has *parts*, which are the parcel and any *exceptions*, such as a homesite, that are taken off it. Each part has its opening words and an *outline*. Between them it may have a *tie*, which is some clauses that lead to the outline's start. A clause *arrives* if it says that it ends at the point of beginning.

The proofs are about the directions and distances as they were read. Reading them from the prose is only tested, and so is deciding which clauses are a tie or an exception, so words that are misread can still get a wrong acreage. The trigonometry that turns a clause into an edge is only tested too, as is all that's written or drawn on the screen and in the saved sketch.

To run the proofs and the tests, use `stet prove --thorough` and `stet test --thorough --scripts`.

### Proved
- There's an acreage only if every clause of every part was read, and each outline has at least three edges, which end within the tolerance of its start. An exception with no clauses needs no outline. A millionth of a foot for each edge is allowed for rounding.
- A part's gap and area come from its outline's clauses, and its tie has no say in them. The area is by the shoelace formula, with a straight line across any gap. It's exact until it's turned into square feet.
- The acreage is the parcel's area less the whole area of each exception, and something is left after any are taken off. Turning square feet into acres is only tested.
- There's an acreage only if what's measured as outside the parcel or shared is within each exception's allowance, give or take a millionth of a square foot. Placing the outlines and measuring that ground are only tested.
- The part that's held to be at fault breaks one of the rules for an acreage, and no earlier part does. The reason that's given is only tested.
- If there's an acreage, no outline crosses or touches itself, except where its last edge comes back to its first:
  - Two edges that follow each other have only their corner in common, and no other two have any point in common, apart from the first and the last.
  - The first and last edges only meet near both the start and the end: within the tolerance, plus a thousandth of a foot. That isn't claimed if the outline ends on its first edge, or starts on its last, give or take rounding.
  - No other edge touches the line across the gap.
- No fix is offered while a clause in any part can't be read, or once the outline that's reported closes, and there are never more than nine.
- The way back is only ever the last fix. Making it adds words in one place, and changes no others. The rest is only tested: when it's offered, what it says, where it goes, that the other clauses are still read the same way, and that one Ctrl-Z takes it out.
- A reversal is refused, and changes no words, while any outline both misses by more than the tolerance and ends with a clause that doesn't arrive. Which clauses arrive, and which part is named, are only tested.
- The report and the fixes that the editor holds are always those of its current text and tolerance.
- The editor only quits by itself if there are no unsaved changes, or straight after the key that discards them. If it's told of an interruption or a terminal error, it tries to rescue the words. That Ctrl-C and signals count as interruptions, and that the rescue keeps the words, are only tested.
- A save writes the words before their sketch, and they don't count as saved until they've been written. Which files it writes and removes, and what's on the disk after a failure, are only tested.

That a sound outline does get its acreage is only tested.

### Checked on every call
It's proved that these checks can't be skipped.

- Each suggested fix, including the way back, is made on a copy of the text, which is read again. The fix is dropped unless every clause can be read, every tie has the same lines, and its own outline's edges end within the tolerance of their start. That the right slips are found is only tested.
- After a fix or a reversal, the editor is checked to hold exactly the new words. From that it's proved that its outline closes after any fix that's made. That a key chooses the fix that's shown beside it is only tested.
- A reversed description is read again. It's refused unless each tie has the same bearings and distances, and each outline has the same distances and the opposite bearings, in the opposite order. From that it's proved that two reversals that go through restore every bearing and distance exactly, in every part. That they do go through, and what becomes of an edge's other words, such as "northerly", are only tested.
- A reversal is also refused if it changes a part's opening words or a corner's words, so two reversals restore those too. Finding those words is only tested. The check takes the last corner to be the start, and leaves out the punctuation around a corner's words.

### Only tested
Besides examples, the tests try these on generated input:

- Outlines with slanting edges, ties and exceptions are written out in words. Their crossings, their areas and the ground that they share are compared with models that have none of the program's geometry (src/plat.tests and src/overlap.tests).
- Slips of every kind are made in outlines that close. Each has to be undone, unless another change to the same words is as good, and those that are found are compared with a search of every slip. An outline that lacks a side has to be closed by the way back (src/fixes.tests).
- Quoted names, words about a curve, words such as "southerly" and an exception's opening words are put in many places and orders, and compared with models of their rules (src/clauses.tests, src/calls.tests and src/parts.tests).
- Compass words, numbers and dots are put all through a clause, and the reversed words have to be exact. Jumbled descriptions that can be read have to be reversed twice (src/reversal.tests).
- Sessions of typing, undoing, reversing, fixing and saving, with a failing disk and a second editor, have to leave the screen as a new editor would draw it, and the files as a model says (src/view.tests).

The sketch's drawing is tested on examples. Saving is also tested with crashes, power cuts, a full disk and two editors at once. test/run.stet takes 2,002 clauses through the built program, alone and with 400 exceptions.

## Writing a clause
Each edge is a clause that begins with "thence", and has one direction and one distance in either order. Other prose may stand around them, and anything in parentheses is passed over.

The words about the edge come first, and those about the corner where it ends come last. The corner's words start at "to", "containing", a semicolon, a blank line or a new sentence.

### Directions
Write a direction as `North 12 degrees 30 minutes East`, `N12°30'15"E`, `N. 12.5 deg. E.`, `N 12-30 E`, `due West` or `northeast`.

A word such as "southerly" is no direction by itself. Where Ctrl-R would turn it, it's refused as a second direction if it's over 45 degrees from the direction that's read. It's also refused if that direction comes last and other words part it from the distance, as in "southerly 520 feet, from which an oak bears S 10 E".

### Lengths
A *measure* is a number and its unit, such as `1,320.5 feet`, `640 ft` or `640'`. The unit may also be yards, meters, rods, chains, links, miles or inches. A clause is refused unless one of its measures can be its length, which takes all three of these:

- Straight after the measure comes the end of the clause, punctuation, a parenthesis, a direction (even a rough one, such as "northerly") or a linking word. The linking words are "across", "along", "and", "at", "containing", "farther", "following", "further", "more", "on", "over", "parallel", "running", "through", "to", "toward" and "with", and also "in" before "a", "an", "the" or "all". The dot in "20 ft. road" or "20 FT. ROAD" and the hyphen in "20 foot-wide road" aren't punctuation.
- It doesn't come straight after "the", "said" or "its" and a compass word, as in "the east 330 feet".
- It isn't an offset that's worded like "30 feet west of the canal" or "30 feet from the canal".

Two lengths are never added up. Among the words about the corner, a measure is refused as a second distance in two cases:

- It could be a length, as in "30 feet to an iron pin, in all 640 feet". An offset and a landmark's distance ("an oak bears N 40 E 30 feet") couldn't. Once those words have said "beginning", this no longer applies, so "to the beginning of a curve having a radius of 500 feet" is read.
- It's between "continuing", "continues" or "then" and the next "to". This stops applying after a "beginning" too, unless the clause ends a tie or the words are "beginning of". So "to the beginning of a ditch and continuing 610 feet" is refused.

### Curves
A clause is refused if the words about its edge have "curve", "arc", "radius" or the like. It's also refused if those about its corner have "curving" straight after a comma or "and", or such a word between "along", "following" or "around" and the next "to", "beginning" or end of a sentence.

### Quoted names
A double quotation mark, straight or curly, that closes a quotation is never the mark for inches, so `along "Road 28"` has no measure in it. A quotation opens with such a mark that comes after a space and straight before a letter or a digit, and closes at the next one. It doesn't run on past the words about the edge, or those about the corner. Any other mark after a number is inches or seconds, as in `5/8" rebar` and `12°30'15"`.

### Dots
A dot ends a sentence if a capitalized word follows, other than a compass word. It doesn't after what could be an abbreviation, which is any word of up to three letters but an ordinary one in lower case, such as "row". Even then it does before a word such as "The", "An" or "This", and after a distance. If that distance's unit is capitalized, as in "20 FT. ROAD", it only does before those words and "A".

## Ties and exceptions
    Commencing at the northwest corner of Section 9;
    thence South 30 feet to the true point of beginning;
    thence East 660 feet to a post;
    thence South 1320 feet;
    thence West 660 feet;
    thence North 1320 feet to the true point of beginning.
    EXCEPTING a homesite: Beginning at the true point of beginning;
    thence East 200 feet;
    thence South 250 feet to a pin;
    thence West 200 feet;
    thence North 250 feet to the point of beginning.

Clause 1 is a tie, 2 to 5 are the parcel, and 6 to 9 are exception 1. It's "18.852 acres (821,200 sq ft): 20.000 less 1.148 excepted". Each figure is rounded separately.

"Except" or "excepting" starts an exception if it's in the words about a corner, or in an exception's opening words. What comes before the first exception is the parcel. In the wording below, capitals don't matter, "said" or "the said" may stand for "the", and "place" for "point".

### Ties
A clause arrives if the words about its corner have "the point of beginning" or "the true point of beginning" straight after "to", "at", "and", "being" or a comma. A part's first arrival ends a tie if it isn't the part's last clause, and either it says "true" or the part's opening words say "commencing". Any other arrival before a part's last clause is refused.

A tie only places its outline, and may cross anything. One of three or more clauses that ends within 10 feet of its own start is really an outline. It's drawn as one, and its last clause is refused.

### Exceptions
An exception's opening words have to say one of these, and not both:

- "at the point of beginning", with or without "true", which is where the parcel's outline starts.
- "at the point of commencement", which is where the parcel's first clause starts.

An exception's clauses are *parted* from their "except" if its opening words say "subject to", or if a dot ends a sentence in them and the next word isn't "Beginning", "Commencing" or "Thence". The first clause is then refused, since they may not be what's excepted. If they are, write "EXCEPTING all oil and gas. ALSO EXCEPTING the lane: Beginning …".

An exception may touch the parcel's edges, or another exception's. Its area outside the parcel is added to the area that it shares with each earlier exception. If that's over its *allowance*, which is 1 square foot plus the tolerance times its longest edge, there's no acreage. Otherwise its whole area is taken off. There's no acreage if nothing is left.

The report names the first part at fault. The gap and the fixes are that part's, or else the parcel's.

In a sketch, the parcel is solid, ties are dashed and exceptions are dotted. On the screen, ties only count toward the scale while the caret is in one. The saved sketch shows them whole, and says what's taken off and what isn't.

## The way back
If you know every side but the last, leave that one out:

    Beginning at the well; thence North 900 feet; thence East 1250 feet; thence South 520 feet to the canal.

Press Ctrl-F and then 1, and it ends `to the canal; thence S 73°05' W 1,306.48 feet to the point of beginning.` That's 20.377 acres. One Ctrl-Z takes the clause out again.

It's offered if the outline that's reported misses its start, has three edges or more, and ends with a clause that doesn't arrive. The bearing is to the nearest minute, and the distance to the nearest hundredth of a foot. It says "the true point of beginning" if that part's tie does. It's listed after the slips, or in place of the ninth, and says if the outline then crosses itself.

The new clause goes at the end of the last clause's sentence, which a dot or a blank line marks. It goes before any exception, and before words that lead up to one, such as the "save and" of "save and except".

## Reversing
Ctrl-R is refused while any outline both misses by more than the tolerance and ends with a clause that doesn't arrive, so close it first.

A reversal turns each edge's own direction around. It turns another compass word about that edge if, and only if, it's:

- straight after "thence", "running", "continuing", "due" or a comma,
- straight before "direction",
- next to the edge's direction or length, with no comma between, or
- joined by "and" to one that's turned.

Even there, it leaves a name alone, and a word that places something, as in "westerly of" or "westerly 30 feet from".

A plain compass word, such as "west", "SW" or "S.W.", is part of a name if a number with no unit comes straight after it, as in "SW 1/4", "W½", "NW/4", "northwest one-quarter", "East 14th Street" or "E-4". Spaces, a dot or a hyphen may come between the two. That doesn't apply to the edge's own direction, to a word such as "southerly", or to one that's straight after "thence", "running", "continuing" or "due".

The dot of "ft." moves with its word, unless it ends a sentence.

## Limits
The rules above go by neighboring words, so other wording may be misread too. There's no warning for any of these, unless its row says that it's refused or reported.

### Limits on reading a clause
| These words | What happens | Instead |
|-|-|-|
| "Beginning at the well and running North 900 feet" | A side with no "thence" is dropped. | Write "running thence North 900 feet". |
| "(the old deed says thence South 1300 feet)" | It's drawn as an edge, and a reversal garbles it. | Leave "thence" out of parentheses. |
| "N -12 E", "N-12 E" or "N - 12 E" | The first is refused for its minus sign. In the others the hyphen is no sign, so they're drawn N 12° E. | Write "N 12 W". |
| "S. Twelve E.", "South, Twelve East" or "SOUTH AND WEST" | It's drawn due South. | Write the angle in digits, as in "S 12 E". |
| "along the canal southerly, 520 feet, from which an oak bears N 80 E" | A "southerly" that Ctrl-R wouldn't turn is passed over, so the edge is drawn along the oak's bearing. | Give each edge its own direction, and put a landmark's after "to" or in parentheses. |
| "north past the barn, S 0 E" | A plain compass word before a word such as "past" isn't compared with the bearing. | Write "northerly", or put a comma after "north". |
| "along the canal north, S 0 E" | A plain compass word that Ctrl-R leaves alone may point against the bearing, so this is drawn South. | Write "thence north along the canal", which is compared with the bearing. |
| "South 1320 feet along Lot 4, SW 1/4", "S 0 E 1320 feet along Lot 4, W. ½" or "along Lot 4, S. ½" | The rule for a name with a number applies to Ctrl-R, and not to reading. The first two are refused, and with no other direction the third is drawn South. | Put "the" before the name. |
| "along the winding creek" or "to a post on a curve" | Curves aren't understood, and these are drawn straight. | Say "along a curve" of an edge that bends, so that it's refused. |
| "to a post along the canal, where the road curves" | It's refused as a curve. | Put the remark in parentheses. |
| `along "Row S 4" West 300 feet` | Inside a bearing, a closing mark is still seconds. That keeps `"N 12°30'15" E"` whole, but this is drawn S 0°00'04" W, even with a comma. | Write `along the row ("Row S 4"), West 300 feet`. |
| `along 'Road 28'` | Single quotation marks aren't understood, so it's read as 28 feet. | Use double ones. |
| "North along an existing 20 ft. Road to the canal" | It's drawn 20 feet long. | Give the length, and put the road's width in parentheses. |
| "North 30 feet to a pin and 610 feet upstream" or "North, crossing the ditch at 30 feet, to the canal" | It's drawn 30 feet long. | Give the whole length, and put the other measure in parentheses. |
| "along a line 30 feet, more or less, from the canal", "30 feet to the west of" or "30 feet at right angles from" | In a clause with no length, the offset is taken for it. | Give the length, and put the offset in parentheses. |
| "to the point of beginning of this tract, on the then existing 20 foot road" | That's a "beginning of", so the road is refused as a second distance. | Leave out "of this tract", or put the road in parentheses. |
| "along Almond Way. A post stands here" | The dot doesn't end the sentence, so a reversal moves the post with the edge. | Write "along Almond Way; a post stands here". |
| "along the adj. Smith tract" | The dot ends the sentence. A direction or a distance after it isn't found, and a reversal leaves "Smith tract" at the corner. | Write "adjoining". |

### Limits on ties and exceptions
| These words | What happens | Instead |
|-|-|-|
| A second parcel | There's only one parcel. The clause that returns to the point of beginning is refused if more follow it, unless they're an exception's. | Give the other parcel its own folder. |
| A parcel that misses by more than 10 feet, with more clauses after it | It's read as a tie to what follows, if it has no tie, and opens with "commencing" or returns to the "true" point of beginning. | Start what follows with "EXCEPTING". |
| "Commencing … to the point of commencement. LESS a lot: …", where the lot has a tie | Even a parcel that closes exactly becomes part of that tie, and the lot's acreage is given. The same happens after an "excepting" that's passed over. | Write "to the point of commencement. EXCEPTING a lot: …". |
| A real tie that ends within 10 feet of its start | It's refused if it has three or more clauses. | Write it in one or two. |
| A slip in a tie | It isn't found, since no fix or reversal changes a tie. | Check the tie's figures yourself. |
| `to the "True Point of Beginning"` or "to true point of beginning" | The clause doesn't arrive, so a tie is read as edges of the outline. | Write "to the true point of beginning", with no quotation marks. |
| "to the point of beginning of the Smith tract", or a later "The pump at the point of beginning is shared" | The clause arrives. So it may end a tie, gets no way back and doesn't stop Ctrl-R. | Put the mention in parentheses. |
| "1320 feet, excepting the north half", "LESS the north 330 feet", "(excepting …)" or the strip in "EXCEPTING the north 330 feet and a homesite: …" | That starts no exception of its own, so the ground is still counted. | Give each piece its own "; excepting", with a semicolon, and its own clauses. |
| "EXCEPTING the north 30 feet" | An exception with no clauses isn't taken off, and that's reported. | Give it clauses. |
| "All of Lot 4, EXCEPTING a homesite: Beginning …" | The homesite is reported as the parcel. | Give the parcel's own clauses first. |
| "Beginning 1000 feet west of a pin at the point of beginning" | The exception starts at the pin, so it's taken off even if it's really outside the parcel. | Place it with a tie. |
| A lane outside the parcel that's no wider than the tolerance | It's within its allowance, so it's taken off. | Keep the tolerance small. |
| An easement's clauses after "EXCEPTING all oil and gas; together with an easement:", "GAS. TENANT HAS" or "gas. West Side Water has" | They aren't parted from the "except", so the easement is taken off. | Give an easement's clauses their own folder. |

### Limits on fixes
| These words | What happens | Instead |
|-|-|-|
| Any slip or misreading in an outline that lacks its last side | The way back closes the gap whatever caused it, which gives a wrong acreage. | Check the other sides first. |
| A long way back, or a small tolerance | It isn't offered if its rounded figures would still miss. At 1 foot, that can happen once the miss is over about 6,875 feet, and at 0 it nearly always does on a slant. | Choose a larger tolerance. |
| The way back of a narrow block | Its rounding can make the block cross itself, and that's reported. | Write its bearing to the second yourself. |
| A parcel with an exception | A fix is judged by its own outline alone, so it may leave the exception outside the parcel. | Read the report again after the fix. |
| "to the canal." before "2. Term.", "West Side Water" or "(See Exhibit A.)", or "to Elm Rd. Containing 4.4 acres" | The way back goes into that later sentence, or after it. | Leave a blank line after the dot. |
| "to the canal, expressly excepting" or "; subject to, and excepting" | The way back goes into the middle of the phrase. | Write "to the canal. Excepting …". |
| "to Smith Bros. Ranch" or "to the Calif. Aqueduct" | The way back or a reversal can split the name at its dot. | Write "Brothers" or "California". |

### Limits on reversing
| These words | What happens | Instead |
|-|-|-|
| An outline that misses, but says that it arrives | It's reversed however far it misses, and then lies that far from where it did. | Mend the miss first. |
| "along Elm Road northerly, N 12 E" | It keeps its "northerly". | Write "thence northerly along Elm Road". |
| "along a ditch running southerly" or "the seller, West, in 1985" | The compass word is turned, though it isn't about the edge. It's refused as a second direction if it points another way than the edge. | Put such words in parentheses. |
| "ALONG THE CANAL SOUTH S 5 E" | In capitals, a compass word may be taken for a name, and kept. | Write "THENCE SOUTHERLY ALONG THE CANAL". |
| "Nly", "upstream", "left", "from said post", the words about a corner or anything in parentheses | These are never changed. | Change them yourself after reversing. |
| "R-17-E 1320 feet" | A name that ends in its compass word, straight before the length, can be turned, as this is to "R-17-W". | Write "S 0 E along R-17-E, 1320 feet", or give the length first. |
| "Lot 4, W½ chain link fence" or "Lot 4, N and W 1/2" | The first "W" is turned, since "chain" looks like a unit, and so is the "N". | Write "Lot 4, the W½" and "Lot 4, the N and W 1/2". |
| "leaving the road, south 3 rows" | It keeps its "south", since only lengths have units. | Write "southerly". |
| An "ft." that ends a sentence | It becomes "ft" when it moves away from there. | Write "feet". |
| "(1) thence …; (2) thence …" | A reversal jumbles the numbers. | Number the clauses after reversing. |

## Where things are
NOTES.md has the rules that must always hold, and the finer ones that this page leaves out.

| In src/ | What they do |
|-|-|
| tokens, phrases, numbers | Split prose into words, and recognize bearings, distances and numbers |
| dots, asides | Say what a dot means, and pass over parentheses |
| measures, offsets, pieces | Decide which measure is an edge's length |
| calls, drift, names, turning | Read an edge's direction and length, and tell what its other compass words are |
| clauses, beginnings, parts | Split a description into clauses, ties and exceptions |
| plane, course, segments, segment_proofs, survey, crossing_proofs, overlap | Work out the miss, crossings, area and shared ground |
| tract, strays, plat | Lay each part out on the ground, and decide the acreage |
| refusals, report | List the reasons for a refusal, and write the report's sentences |
| slips, slip_search, way_back, fixes | Propose changes that would close an outline, and judge them |
| reversal | Rewrite the text the other way round |
| strokes, viewport, sketch, svg | Draw the ties and outlines |
| app, view, folder, main | Hold the editor's state, its screen, its files and its start |

A module's tests are beside it. The words of a clause are mostly tested in calls.tests, clauses.tests and reversal.tests, and shared helpers are in samples.tests and choices.tests.
