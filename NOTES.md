# Notes

## Rules that must always hold
These are about my words as they're read. README.md's limits say which wording is misread.

1. If my description can be read, it can be reversed, unless an outline both misses by more than my tolerance and ends with a clause that doesn't arrive. What's read as the words about a corner stays with that corner. Whatever I can reverse once I can reverse again, and get back every bearing and distance exactly, in every part.
2. There's no acreage if any outline crosses itself, or misses closing by more than my tolerance.
3. A fix is only suggested if making it brings its own outline's gap within my tolerance.
4. A clause that can't be read, or whose length isn't plain by README.md's rule, is never guessed at: I'm told, and there's no acreage, fix or reversal until I mend it.
5. What I see, and the sketch that's saved, are for the words as they are now.
6. My words aren't lost unless I choose to discard them.
7. The mark that closes a quotation is never read as inches.
8. No ground is taken off twice, or from outside my parcel, beyond each exception's allowance: 1 square foot plus my tolerance times its longest edge.
9. Clauses that README.md's rule parts from their "except" are never taken off.
10. A tie never adds to an outline's gap or area, and no fix or reversal changes it.
11. Adding the way back as a last clause changes none of my other words, and one Ctrl-Z takes it out again.
12. Ctrl-R turns no compass word but those that README.md's rule allows, so it never changes one that a number after it makes part of a name.

## Other rules

### Directions
- "Northeast" is exactly North 45 degrees East. The letter in "along row E" is a name, but the one in "along the row E" is a direction.
- An angle in words is refused if it says "degrees", and so is one like 12°.30'. A minus sign is a hyphen or a dash after a space and straight before the bearing's first number.
- Beside a bearing, a plain compass word is passed over as its drift, as in "north along the canal, N 12 E 640 feet". If it could be a direction by itself, it's held to the bearing by README.md's rule for "southerly". One that Ctrl-R doesn't turn, as in "which flows north", may also be within 45 degrees of the opposite bearing, so that the reversed words can be read.
- A word such as "southerly" is held even to a direction of one word. For it, neither "due" nor a compass word parts the direction from the distance, so "520 feet southerly, due South" is read.
- The words for a curve are "arc", "arcs", "circular", "radius" and any that starts with "curv". Besides README.md's rule, one is refused among the words about a corner if it's within three words or marks after "along", "following", "around" or "with".

### Distances
- A distance is more than 0 and at most 1,000,000 feet, since the ground is taken to be flat. A tolerance is from 0 to the same. A foot is the international foot.
- A number is written in digits, with at most six decimal places. Fractions, and sums such as "10 chains 25 links" or "2 miles and a half", are refused. So is a length that's followed by another number, as in "640 feet, 3 rows from the barn", unless that one starts an offset or numbers the next clause. "Row 1, 320 feet" is 320 feet, and so is "the canal 1, 320 feet".
- Beside an edge's length, another measure is refused as a second distance even if it couldn't be the length, as in "along an existing 20 foot road 640 feet". It's passed over if it comes straight after "a", "an", "the", "said" or "its", or straight before "from", "wide" or words such as "west of".
- A second distance is refused anywhere in the words about a corner, even with no "to", as in "North 30 feet; continuing 610 feet".
- A "beginning" with no "of" excuses the later measures about its corner even if a "beginning of" comes before or after it. Words in parentheses don't part a "beginning" from its "of". A "beginning" among the words about the edge, as in "thence from the point of beginning North 640 feet", excuses no measure, since a reversal moves the corner's words away from it.

### Dots and quotation marks
- In an exception's opening words, a dot before a blank line always ends a sentence, and quotation marks beside a dot are passed over.
- Two apostrophes, a double prime, and any mark in parentheses neither open nor close a quotation. The start of a line counts as a space. A mark that could open a quotation does, even as it closes one that was left open, as the second does in `"Home Ditch and "Road 28"`.

### Ties and exceptions
- A bearing or a distance in a part's opening words isn't drawn, and doesn't move its start.
- An arrival only says "true" in "the true point of beginning" itself. A blank line or a mark inside such a name breaks it. A clause that can't be read still arrives.
- The 10 feet that make a tie an outline don't depend on the tolerance, and a millionth of a foot for each clause is allowed for rounding. While one of its clauses is refused for another reason, it's still a tie.
- An exception's longest edge is the longest distance in its outline, and not in its tie.
- Nothing is left if the exceptions leave under half a square foot, which would be written as 0 sq ft. No one part is at fault for that.

### Closing and crossing
- A miss of exactly the tolerance closes.
- A last edge that overshoots the start and nicks the first edge isn't a crossing, if the two cross within the tolerance of both the start and the end. Nor is it one, wherever they cross, if the end is on the first edge or the start is on the last, give or take about a millionth of a foot for each edge, since rounding can do that.
- An outline that comes within about a thousandth of a foot of touching itself counts as crossing.

### Fixes
- A slip is one of these, in one clause: a compass word or a whole direction turned around, either half of a word such as "northeast" or "NE" turned around, two neighboring digits swapped, one digit wrong, missing or extra, a misplaced decimal point, the wrong unit, or an angle in degrees measured from east or west. "North" for "East" isn't one, and nor is a clause that's missing or repeated. A compass word that's turned keeps its form and capitals, and that slip is called "the wrong way". Digits aren't swapped across a point, and a point is only moved among the digits that are written.
- Slips are offered once there are three edges, and for each direction or distance just the one that leaves the smallest gap. Those that leave the smallest gap come first, but any that leave a crossing come after the other slips, say so, and are the first to be left out. Beyond 100 clauses in all, not every change may be tried, so one that leaves no crossing can be missed.
- The report doesn't count the way back as a slip, and does count a slip that it displaces. The way back isn't offered if its distance would be 0 or over 1,000,000 feet.
- Nothing inside a quotation ends the sentence that the way back goes in. It goes before any punctuation, "and" or "running" that's left at the end, and before an "also", "but", "less", "reserving", "save" or "saving" that leads up to an exception. If that place would cut the last clause so that it couldn't be read, it goes after all of that clause's words. A space follows it if it would run into the next word.

### Reversing
- A reversed outline keeps its start, so one that has a gap moves by that gap. That can take an exception over its allowance, or back under.
- Where moved words would run together, a reversal adds a space or a semicolon, as in "along Elm Rd; Iron pin here", and reversing again doesn't take that out.
- The dot of a word such as "ft." ends a sentence, and so doesn't move, before "Thence", a blank line or the end of a part. Where the word comes to end a sentence, one dot does for both, and reversing again leaves that dot there.
- Parentheses and the dot of "ft." don't keep two words apart, and a word in two halves, such as "north-easterly" or "N.E.", is turned whole.
- A compass word *places* something before "of", before a measure and "from", or after "being", "distant", "lies", "located", "lying" or "situated". So it does straight before "from", unless it follows "thence", "running" or "continuing".
- A compass word is a *name* after "the", "said", "its" or "most" (unless "direction" follows), before a noun such as "line" or "fence", in quotation marks, or as a letter in "rows D, E". So is a capitalized one beside another capitalized word, as in "West Side Canal" or "Mr. West", or after "by" or "of". A word such as "Along" makes no name, and a word such as "Westerly" never ends one.
- The number that makes a compass word part of a name may be an ordinal, such as "first". Only a unit of length is a unit, so "west 40 acres" is a name. The unit is looked for after the whole number, as in "one and a half miles", "1/4 of a mile" or "20-foot", and never after a second one, as in "W½ 1320 feet". Parentheses don't keep the word from its number, as in "Southwest (SW) 1/4", but a dot that ends a sentence does.

### The report and the sketch
- What's wrong with a clause's own words is reported first. Then comes an exception's being parted from its "except", then its missing start, and then an early arrival.
- If a part is at fault and a later one has a refused clause, the report gives both, since that clause is why there are no fixes.
- Ctrl-R tells of a clause that can't be read before an outline that has to be closed, and names only the first such outline.
- Exceptions are numbered in order, including those with no clauses. Messages only name the parcel if there's an exception.
- A clause that can't be read is left out of the sketch, and the edges after it are drawn from where the one before it ended. So an exception that doesn't say where it starts is drawn from the parcel's point of beginning, without its first clause.
- While the caret is in any tie, all ties count toward the scale. In a part's opening words, the caret highlights the point that they name, if that's in sight.

### Saving
- A description can be saved in any state. Its sketch then says why there's no acreage.
- The tolerance isn't remembered between sessions. The saved sketch says which one was used.
- Saving asks before it overwrites a description that something else has changed. A save that fails may leave no sketch, but never one for other words.
- After a signal or a lost terminal, as after Ctrl-C, unsaved words go in a new `unsaved-N.txt`, or are printed if that fails. The editor names those files each time it starts, until they're deleted.
