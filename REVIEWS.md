# Reviews

## 2027-01-08, after reclaiming was added (694a1d0)
No bug found.

**What I tried**
- 1.8 million collections of random heaps against tests/model.stet, with 2 to 300 tenants, nested gifts,
  sizes up to 4 GiB, quotas within a byte of the bill, and 5.7 million stops. Every bill, statement,
  warning, freed and reclaimed amount, `Ref` and `Gift` agreed. I checked the 229 shares that came
  nearest to a byte off with exact fractions. In 90,000 of those collections I also read every root.
- An empty heap, the largest quota, grace and margin, and 20 million objects of the largest size,
  shared, itemized and reclaimed.
- Times for 14 shapes of heap at up to 400,000 objects, and nine of them at 4 million, stopping one, half
  or all of the tenants, or giving everyone a statement. Stopping usually added about one collection's
  time or less. It added more where later collections are very quick (54 ms became 177 ms, and 11 ms
  became 47 ms), but no more than about the time of that heap's first.
- test/ended_gifts.stet passed three times in three, started beside six busy processes on four cores.

**Known gaps that could hurt a user, for the owner to decide**

README.md or NOTES.md allows each of these, and I saw each happen.
1. A neighbor can get a tenant stopped. Ann (quota 1,000) holds 500 bytes, and shares a 10-byte box with
   Mal (quota 1,000,000), who hangs 2,000 bytes on it. Ann is billed 1,505 and stopped, and her own
   500 bytes are now freed at once. Mal runs on.
2. Stopping a hoarder frees nothing that it hung on a shared object. Mal (quota 1,000) hangs 4 GB on a
   box that he shares with Ann (quota 3 GB). He's stopped, and 0 bytes are reclaimed. The next collection
   bills Ann for it all, and stops her. This is the open question in NOTES.md.
3. A warning doesn't allow for a neighbor that the same collection stops. Ann (quota 1,000, grace 1,
   margin 500) holds 500 bytes, and shares 1,200 with Bo (quota 100). Bo is stopped, and Ann is told that
   she's 100 over. She drops her 500 bytes, and the next collection bills her 1,200 and stops her.
4. A receiver can get its giver stopped. Ann (quota 1,000) gives Mal a box, and keeps replacing the 100
   bytes in it. Mal holds each piece. The tenth collection stops Ann, while Mal's bill is 0.
5. Collections get slow if many tenants hold different places in one structure. A million tenants that
   each hold their own place in a log of 4 million objects make every collection take 30 s. A tenth as
   many of each take 0.3 s.
6. Offers aren't billed. A tenant with a quota of 8 bytes made 5 million offers of one 8-byte object, and
   ran on. Each collection then took 60 ms.
7. A handle from another heap is accepted. `b.remove_tenant` with a tenant of heap `a` removed one of
   `b`'s, and `b.size_of` with a `Ref` of `a`'s gave another object's size.

**What's called proved**

No claim says what `read_root` returns, except straight after `hold` or `accept`. In a copy, I made it
return the tenant's first root for any older ordinary one. All 489 claims were still proved, and 14 tests
failed. The program itself reads roots correctly.
