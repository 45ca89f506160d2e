# Notes

## Open questions about the spec
- **May the network pick the namesake with the shorter ride?** The spec uses the network to choose
  among stages that share a name, but also asks when equally good readings lead to different rides.
  A wrong guess strands someone, so the network only rules out readings that have no ride, and tells
  which stages a mentioned route serves. A direct ride doesn't beat one with a change: it's listed
  first in the question.
- **Can a passenger walk between stages?** Every leg has to be on a listed route, so no. A change is
  always at one stage.

## Rules that must always hold
1. A name or nickname that I typed exactly is never passed over for a misspelled match.
2. If my request can equally well mean different rides, I'm asked, and each of them is a choice.
3. One answer settles the question: each choice is one whole ride.
4. Every matatu that I'm told to take is on a listed route, and reaches my boarding stage before the
   one where I alight.
5. My ride starts at my origin and ends at my destination, and I board each matatu where I left the
   last.
6. I never change more often than I have to, and I'm never told that there's no ride when there is.
