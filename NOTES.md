# Notes

## Open questions about the spec
- **Who pays for shared bytes?** The spec only says that the bills add up. Here, the tenants that
  hold an object through ordinary references split it equally, and nobody else pays for it.
- **Does a giver pay for what another tenant holds anyway?** Here it doesn't. A gift is billed only
  for what would be freed without gifts, so that it never moves anyone's private or shared bytes.
- **Can a receiver change a gift?** Here it can't. If it could, it could hang its own data on the
  gift and have the giver stopped for it.
- **What if a gift contains an earlier gift from its receiver?** "The giver keeps paying" wins. The
  receiver's bill doesn't rise, but it goes on paying for its own gift, which is still in use, until
  it revokes that.

## Rules that must always hold
1. The bills add up exactly to the live bytes.
2. I pay only for what I keep reachable: all of what only I hold, an equal part of what I share, and
   what lives only because I gave it as a gift. Who allocated it doesn't matter.
3. Accepting a gift never raises my bill.
4. I'm stopped if my bill is over my quota, and never otherwise.
5. Nothing that I hold through ordinary references is ever freed, whoever else is stopped.
6. Once I revoke a gift, nobody can use it, and I stop paying for it.
7. A reference to a freed object never leads to another object.

## Other rules
- A stopped tenant has a bill in the collection that stops it. Its memory goes at the next one.
- A tenant that inherits a stopped neighbor's share isn't billed for it until the next collection.
- An offer lasts until it's accepted or revoked, or its giver goes. It can be accepted only once.
- An accepted gift lapses when a collection finds no live root or object that refers to any of it.
- A receiver can pass a gift's references on, and the first giver still pays. It can't offer them as
  its own gift.
- A gift that's found inside another is its own giver's to pay for and to revoke.
- Reading a root or a slot whose gift has ended fails, so it can't be mistaken for an empty slot.
- Revoking a gift that has already ended does nothing.
- Roots and offers themselves aren't billed.
- The order of the bills and of the stopped tenants isn't promised, nor who pays an odd byte.
