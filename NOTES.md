# Notes

## Open questions about the spec
- **Who pays for shared bytes?** The spec only says that the bills add up. Here, the tenants that
  hold an object through ordinary references split it equally, and nobody else pays for it.
- **Is an exact split worth its worst case?** The spec asks for "little extra work". That holds for
  private data and for libraries that are held by their entry points. But the split can take time in
  proportion to tenants × shared objects, and one tenant can cause that (README.md has times). The
  alternative is a rougher rule, such as pooling the shared bytes, which would bill tenants for objects
  that they don't hold.
- **Does a giver pay for what another tenant holds anyway?** Here it doesn't. A gift is billed only
  for what would be freed without gifts, so that it never moves anyone's private or shared bytes.
  So a tenant can swap its reference to a shared object for a gift from itself, and go on reading it for
  nothing, while the other holders pay its part and may be stopped for that. Refusing such gifts wouldn't
  stop two tenants from doing it for each other. The alternative is to count a giver as a holder.
- **Does a giver pay for a piece that it has taken out of its gift?** Here it does, while a receiver
  keeps that piece. So a receiver that keeps every old version can have the giver stopped, unless it
  revokes in time. The alternative is that a piece lapses once the gift's object no longer reaches it.
- **Should roots and offers be billed?** Here they aren't, since the bills have to add up to the
  objects' bytes. So a tenant with a bill of 8 bytes can make millions, which take real memory and slow
  every collection, unless the host limits them. The alternative is a limit for each tenant.
- **Can a receiver change a gift?** Here it can't. If it could, it could hang its own data on the
  gift and have the giver stopped for it.
- **What if a gift contains an earlier gift from its receiver?** "The giver keeps paying" wins. The
  receiver's bill doesn't rise, but it goes on paying for its own gift, which is still in use, until
  it revokes that.

## Rules that must always hold
1. The bills add up exactly to the live bytes.
2. I pay only for what I keep reachable: all of what only I hold, an equal part of what I share, and
   what lives only because I gave it as a gift. Who allocated it doesn't matter.
3. Accepting a gift never raises my bill.
4. I'm stopped if my bill is over my quota, and never otherwise.
5. Nothing that I hold through ordinary references is ever freed, whoever else is stopped.
6. Once I revoke a gift, nobody can use it, and I stop paying for it.
7. A reference to a freed object never leads to another object.

## Other rules
- A stopped tenant has a bill in the collection that stops it. Its memory goes at the next one.
- A tenant that inherits a stopped neighbor's share isn't billed for it until the next collection.
- An offer lasts until it's accepted or revoked, or its giver goes. It can be accepted only once.
- An accepted gift lapses when a collection finds no live root or object that refers to any of it.
- A receiver can pass a gift's references on, and the first giver still pays. It can't offer them as
  its own gift.
- A gift that's found inside another is its own giver's to pay for and to revoke.
- Reading a root or a slot whose gift has ended fails, so it can't be mistaken for an empty slot.
- Revoking a gift that has already ended does nothing.
- The order of the bills and of the stopped tenants isn't promised, nor who pays an odd byte.
