# Reviews

## 2027-01-08, after reclaiming was added (694a1d0)
No bug found.

**What I tried**
- 1.8 million collections of random heaps against tests/model.stet, with 2 to 300 tenants, nested gifts,
  sizes up to 4 GiB, quotas within a byte of the bill, and 5.7 million stops. Every bill, statement,
  warning, freed and reclaimed amount, `Ref` and `Gift` agreed. I checked the 229 shares that came
  nearest to a byte off with exact fractions. In 90,000 of those collections I also read every root.
- An empty heap, the largest quota, grace and margin, and 20 million objects of the largest size,
  shared, itemized and reclaimed.
- Times for 14 shapes of heap at up to 400,000 objects, and nine of them at 4 million, stopping one, half
  or all of the tenants, or giving everyone a statement. Stopping usually added about one collection's
  time or less. It added more where later collections are very quick (54 ms became 177 ms, and 11 ms
  became 47 ms), but no more than about the time of that heap's first.
- test/ended_gifts.stet passed three times in three, started beside six busy processes on four cores.

**Known gaps that could hurt a user, for the owner to decide**

README.md or NOTES.md allows each of these, and I saw each happen.
1. A neighbor can get a tenant stopped. Ann (quota 1,000) holds 500 bytes, and shares a 10-byte box with
   Mal (quota 1,000,000), who hangs 2,000 bytes on it. Ann is billed 1,505 and stopped, and her own
   500 bytes are now freed at once. Mal runs on.
2. Stopping a hoarder frees nothing that it hung on a shared object. Mal (quota 1,000) hangs 4 GB on a
   box that he shares with Ann (quota 3 GB). He's stopped, and 0 bytes are reclaimed. The next collection
   bills Ann for it all, and stops her. This is the open question in NOTES.md.
3. A warning doesn't allow for a neighbor that the same collection stops. Ann (quota 1,000, grace 1,
   margin 500) holds 500 bytes, and shares 1,200 with Bo (quota 100). Bo is stopped, and Ann is told that
   she's 100 over. She drops her 500 bytes, and the next collection bills her 1,200 and stops her.
4. A receiver can get its giver stopped. Ann (quota 1,000) gives Mal a box, and keeps replacing the 100
   bytes in it. Mal holds each piece. The tenth collection stops Ann, while Mal's bill is 0.
5. Collections get slow if many tenants hold different places in one structure. A million tenants that
   each hold their own place in a log of 4 million objects make every collection take 30 s. A tenth as
   many of each take 0.3 s.
6. Offers aren't billed. A tenant with a quota of 8 bytes made 5 million offers of one 8-byte object, and
   ran on. Each collection then took 60 ms.
7. A handle from another heap is accepted. `b.remove_tenant` with a tenant of heap `a` removed one of
   `b`'s, and `b.size_of` with a `Ref` of `a`'s gave another object's size.

**What's called proved**

No claim says what `read_root` returns, except straight after `hold` or `accept`. In a copy, I made it
return the tenant's first root for any older ordinary one. All 489 claims were still proved, and 14 tests
failed. The program itself reads roots correctly.

## 2027-01-08, a second review of the same code (2bae2c7)
One bug, which is in the speed. I found no wrong answer.

**Bug: a library that's held by two routes can make every collection take minutes**

*Input.* Quotas are ample, and there are no gifts or statements.
1. Make a library: a binary tree of 16-byte objects with 3 slots each. Make an 8-byte "global" object
   that refers to its top, which is its entry point.
2. Each tenant holds the global, and a tree of its own. Each object of that tree also refers to a random
   object of the library. Collect three times.
3. Add one more tenant, whose only root is the library's entry point. Collect again, and then go on
   collecting with nothing changed.

*The right answer* is the same bills in about the same time. A script can do step 3 just by keeping
what it read from the global, and dropping the global. Everyone still holds the library's entry point, and
all its objects have the same keepers, which README.md gives as the quick case. The first collection after
step 3 shows that seconds are enough: its bills are exactly those of the next.

*What it did.* The later collections are 130 to 650 times slower than before step 3.

| Tenants | Objects each | Library | Before step 3 | The first after it | The second |
|-:|-:|-:|-:|-:|-:|
| 10,000 | 200 | 2 million | 25 ms | 0.3 s | 3.4 s |
| 100,000 | 20 | 2 million | 38 ms | 0.3 s | 23 s |
| 100,000 | 80 | 8 million | 160 ms | 1.7 s | 104 s |

In the first two rows I went on, and they stayed that slow until the extra tenant was removed. Its bill
was 3,199 bytes and 319, so a quota wouldn't stop it, and nor would a limit on roots. It also happens with
no extra tenant, if there are two globals that refer to the library, and half of the tenants hold each. The
first row's heap then takes 3.6 to 3.9 s for each later collection.

NOTES.md accepts README.md's worst case, and these times are within its bound for step 4. I still count this
as a bug, since the slow cases that it names are tenants that have pieces without the entry point, and
objects that nearly all have different keepers. This is neither.

**What else I tried**

The last review's random heaps were many and its timed ones large, so I looked at heaps that live long.
- 68 random heaps of 150 collections each, with 2 to 2,000 tenants and up to 85,000 objects at a time,
  against a plain version that I wrote afresh. They had bursts of messages, nested gifts, mass releases,
  and copies of the heap partway. That made 405,000 stops and 1.3 million statements. Every bill, line,
  warning, total, running tenant's root, slot and `Gift` agreed, and no freed `Ref` came back. Four more
  agreed on one core. In a copy, I saw that such runs renumber summaries, reuse pages, take statements 16
  at a time and mark in eight jobs.
- 200,000 collections of one small heap, with about a tenant stopped and replaced in each. They stayed at
  about 1.3 ms, and memory went from 12 MB to 14 MB between the 20,000th and the last.
- Times for 15 shapes at 1 and 4 million objects, with statements and stops. They included versions of a
  persistent tree, an intern table, a grid, a ring, an inbox of gifts and deeply nested gifts. One led to the bug
  above. Stopping added at most about another collection's time.
- test/ended_gifts.stet is strict. In a copy I had each collection look at every gift's entry, and in another
  never renumber the summaries. Each failed it three times in three.

The seven gaps above are still open, and I have none to add.
