# Notes

## Open questions about the spec
None.

## Rules that must always hold
1. The bills add up exactly to the live bytes. Just after a collection, the allocated bytes are exactly
   its live bytes less its reclaimed bytes.
2. I pay only for what I keep, by holding it or by giving it: all of what only I keep, and an equal part
   of what others keep too. My part is the same either way, and who allocated it doesn't matter.
3. Accepting a gift changes nobody's bill, even by an odd byte. If I have no gift of my own in force,
   gifts never make me pay more, apart from an odd byte of rounding.
4. I'm stopped only if I'm over my quota, and then exactly if I'm past my margin or out of warnings.
   A collection uses up at most one of my warnings.
5. Nothing that I hold through ordinary references is ever freed, whoever else is stopped.
6. A gift that has ended never works again, nor does any reference that came by way of it. Once I
   revoke one, I stop paying for it.
7. A root always reads back as what I put in it, and a reference to a freed object never leads to
   another object.
8. My statement adds up exactly to my bill, and names only my own roots and gifts. Asking for it changes
   nobody's bill, even by an odd byte.
9. If I drop lines that cover my bytes over plus my inherited bytes, and nothing else changes and no gift
   lapses or comes to reach less, my next bill is within my quota, apart from rounding.

## Other rules
- A receiver can pass a gift's references on, and the first giver still pays. It can't offer them as
  its own gift.
- A gift that's found inside another is its own giver's to pay for and to revoke, even if that giver
  has accepted the outer one.
- Reading a root or a slot whose gift has ended fails, so it can't be mistaken for an empty slot.
- Revoking a gift that has already ended does nothing.
- Nothing that a running tenant was billed for is reclaimed, even if it kept that only by a gift whose
  last reference was in a stopped tenant's root or object.
- Inherited bytes aren't billed until the next collection, so they change nothing else in the report that
  gives them, such as who is warned or stopped.
- A stopped tenant's statement names the roots and gifts that it had, so those handles are already stale.
- The order of the bills, warnings, statements and stopped tenants isn't promised, nor who pays an odd
  byte, nor which of a statement's amounts gets one.
