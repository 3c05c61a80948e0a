# Notes

## Open questions about the spec
- "A branching replay" could mean a tree of who encouraged whom, or a day that can be rewound and
  played another way. The game has both.
- The spec doesn't say where a fizzle or a crush begins. Here the herd is carried if nine in ten get
  across, and it's a crush if jams sweep animals away more than once for every twenty in the herd.

## What must always hold
1. No animal enters the water unless the number that it can see crossing meets its own threshold,
   adjusted for hunger and current.
2. The replay lists exactly the animals that it saw: none missing, none added and none twice.
3. The herd's total never changes. Every animal that's swept downstream rejoins.
4. Rewinding shows what really happened, and trying something else never changes an earlier try.
5. I can't spend more work than the river allows, and a key that's refused costs me nothing.
6. Every river can be won, and none is won by just watching.
