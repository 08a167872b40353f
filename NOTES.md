# Notes

## Open questions about the spec
None.

## Rules that must always hold
1. The bills add up exactly to the live bytes.
2. I pay only for what I keep, by holding it or by giving it: all of what only I keep, and an equal part
   of what others keep too. My part is the same either way, and who allocated it doesn't matter.
3. Asking for a statement changes nobody's bill, even by an odd byte, and nor does accepting a gift.
4. I'm stopped only if I'm over my quota, and then exactly if I'm past my margin or out of warnings.
5. Nothing that I hold through ordinary references is ever freed, whoever else is stopped.
6. A gift that has ended never works again, nor does any reference that came by way of it. Once I
   revoke one, I stop paying for it.
7. A reference to a freed object never leads to another object.
8. If I have no gift of my own in force, gifts never make me pay more, apart from an odd byte of rounding.
9. My statement adds up exactly to my bill, and names only my own roots and gifts.
10. Just after a collection, the allocated bytes are exactly its live bytes less its reclaimed bytes.
11. A collection uses up at most one of my warnings.
12. If I drop lines that cover my bytes over plus my inherited bytes, and nothing else changes and no gift
    lapses or comes to reach less, my next bill is within my quota, apart from rounding.
13. A root always reads back as what I put in it.

## Other rules
The owner has decided these:
- An object's keepers split it equally and exactly, despite the worst case that README.md gives.
- A giver pays its part of what another tenant holds anyway.
- A giver pays for a piece that it has taken out of its gift, while a receiver refers to it.
- Roots and offers are neither billed nor limited. That's the host's job.
- Gifts are read-only.
- A receiver goes on paying for its own earlier gift inside one that it accepts.
- A stopped tenant's memory is reclaimed by the collection that stops it, whose report otherwise
  describes the heap as it was billed. A removed tenant's memory goes at the next, as freed bytes.
- An object is reclaimed only if all its keepers are stopped.
- Inherited bytes change no bill, statement, bytes over or warnings left, nor who is warned or stopped.
  They go by the keepers that this collection billed, and a warned one counts as running.
- A gift that a stopped tenant had received from a running one stays in force until it lapses.

The rest are the package's own:
- A stopped tenant has a bill in the collection that stops it.
- Nothing that a running tenant was billed for is reclaimed, even if it kept that only by a gift whose
  last reference was in a stopped tenant's root or object.
- A tenant that inherits a stopped neighbor's share isn't billed for it until the next collection.
- An offer lasts until it's accepted or revoked, or its giver goes. It can be accepted only once.
- An accepted gift lapses when a collection finds no live root or object that refers to any of it.
- A receiver can pass a gift's references on, and the first giver still pays. It can't offer them as
  its own gift.
- A gift that's found inside another is its own giver's to pay for and to revoke.
- Reading a root or a slot whose gift has ended fails, so it can't be mistaken for an empty slot.
- Revoking a gift that has already ended does nothing.
- Lowering a tenant's grace to its run of warnings, or below, stops it at its next bill over quota.
- A stopped tenant's statement names the roots and gifts that it had, so those handles are already stale.
- The order of the bills, warnings, statements and stopped tenants isn't promised, nor who pays an odd
  byte, nor which of a statement's amounts gets one.
