# Notes

## Open questions
- **Should a file remember its tolerance?** It doesn't, since the file is just the words that go in the lease. The tolerance starts at 1 foot, or at `--tolerance`, and the saved sketch says which one was used.
- **Is it a crossing when the last edge overshoots the start and nicks the first edge?** Many sound descriptions do that by an inch. It isn't counted if the two cross within the tolerance of both the start and the end. Farther out, it's a crossing like any other.
- **Are curves, tie lines ("Commencing at …") and excepted areas wanted?** The spec has only straight edges around one parcel, so every clause is taken as one of those. A curve is refused.

## Rules that must always hold
1. Reversing my description twice gives me back every bearing and distance exactly.
2. An outline that crosses itself gets no acreage.
3. An outline that misses closing by more than my tolerance gets no acreage.
4. A fix is only suggested if making it brings the gap within my tolerance.
5. A clause that can't be read is never guessed at: I'm told, and there's no acreage until I mend it.
6. What I see, and the sketch that's saved, are for the words as they are now.
7. My words aren't lost unless I choose to discard them.
