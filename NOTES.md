# Notes

## Open questions about the spec
- **Who pays for shared bytes?** The spec only says that the bills add up. Here, the tenants that
  hold an object through ordinary references split it equally, and nobody else pays for it.
- **Can a receiver change a gift?** Here it can't. If it could, it could hang its own data on the
  gift and have the giver stopped for it.
- **What if a gift contains an earlier gift from its receiver?** "The giver keeps paying" wins. The
  receiver's bill doesn't rise, but it goes on paying for its own gift, which is still in use, until
  it revokes that.

## Rules that must always hold
1. The bills add up exactly to the live bytes.
2. I pay only for what I keep reachable: all of what only I hold, an equal part of what I share, and
   what lives only because I gave it as a gift. Who allocated it doesn't matter.
3. Accepting a gift never raises my bill.
4. I'm stopped if my bill is over my quota, and never otherwise.
5. Nothing that I hold through ordinary references is ever freed, whoever else is stopped.
6. Once I revoke a gift, nobody can use it, and I stop paying for it.
7. A reference to a freed object never leads to another object.
