# How the collector works
This page is for a programmer who changes the package. [The main README](../README.md) says what it
does and what's proved, and [bench/README.md](../bench/README.md) has the timings.

## Words
| Word | What it means here |
|-|-|
| holder | A tenant whose roots reach an object through ordinary references. |
| giver | A tenant that has a gift in force which reaches an object. |
| keeper | A holder or a giver. A tenant that's both is one keeper. |
| tracer | Whoever the marking follows references for. It *claims* the objects that it reaches first. |
| meeting | A place where a tracer reaches an object that another has claimed. |
| region | Shared objects that must all have the same keepers. Its *head* reaches the rest. |
| summary | A region that's remembered from one collection to the next. |
| entrance | A place where a tenant enters a graph of shared objects. |
| entrant | A holder, a giver or a statement's line, while the regions are being found. |
| label | The word that's kept for each object, as labels.stet describes. |

## A collection
`collect` in tenantheap.stet takes these steps, and collector.stet runs those that mark and sweep.

1. **Mark** (marking.stet, tenant_trace.stet). An object is scanned only once, and a tenant that
   reaches another's object just notes where they met. Tenants first mark what they had last time, on
   several cores, and one core marks the rest.
2. **Follow the gifts** (gift_trace.stet). Each giver marks what its gifts reach, in the same way. All of
   one giver's gifts are marked on one core, as its roots are.
3. **Condense** (sharing.stet, components.stet, regions.stet). What lies beyond the meetings is
   shared. It's scanned once more, and collapsed into regions.
4. **Split** (splits.stet, shares.stet, counting.stet, waves.stet). The regions are charged to their keepers,
   64 tenants at a time. If that's slow, the regions that have had the same keepers so far are *bundled*
   (bundles.stet), and a tenant that keeps a bundle's head is charged for it all in one step. What this
   found is kept as the `Commons` (commons.stet), for steps 6 and 7.
5. **Sweep** (objects.stet, cells.stet). This touches only the cells that it frees.
6. **Judge** (../quotas.stet). Each tenant gets a verdict. If some are stopped and some are warned,
   step 4 is done again for just those, to find the inherited bytes (inheriting.stet).
7. **Itemize** (../statements.stet, itemizing.stet). This is skipped if no statement is owed.
8. **Reclaim** (../reclaiming.stet). If anyone is stopped, a second pass marks what the others keep, with
   no billing, and the rest is swept.

## Summaries
Later collections don't trace a summary (summaries.stet) until it's written to, or entered somewhere new.
They still find who keeps it afresh. A new library or message with several holders usually gets its summary
by a guess (guessing.stet), and so skips most of step 3.

## Statements
Each tenant's private objects are walked again. The shared ones that the statements reach are condensed
again, once for them all, and a summary that's only entered by its head isn't opened. What a line reaches
is then usually a few spans of regions (spans.stet). A tenant whose lines reach too many takes a pass
over all the regions, with 15 others (lanes.stet).

## How the costs grow
- Private objects cost nothing extra. A library is quickest if the tenants that refer to its pieces hold
  its entry point directly, or all keep it through one global. If they keep it by other routes, or one other
  tenant keeps a single piece, each collection traces it again, but the time doesn't grow as tenants × pieces.
- At worst, step 4 takes tenants ÷ 64 passes over the regions, twice. That takes many regions whose keepers
  really differ.
- At worst, step 7 takes the number of statements × the shared objects and references that they reach
  between them. That takes a library with many cross references and no cycles, whose users hold different
  pieces. Its passes take 64 bytes for each region on each of up to four cores.
- Memory is always linear in the heap's peak size.
