# Timings
All these times are from four cores of a busy server. To run a benchmark, build it from the project's top,
as in `stet build bench/load.stet -o tmp/load`. [heap/README.md](../heap/README.md) explains the costs.

## Collections
bench/load.stet is an edge server with 10,000 tenants and 4 million objects, which changes a tenth of
its heap between 20 collections. Each after the first stops ten hoarders. Its total time and memory
include the host's own work and handles. It prints a digest of its answers, so that two builds can be
compared.

| The server | First collection | Later ones | In all | Memory |
|-|-:|-:|-:|-:|
| Tenants hold their libraries' entry points | 140 ms | 100 ms | 5.2 s | 235 MB |
| The same, on one core | 140 ms | 200 ms | 7.1 s | |
| Tenants refer only to pieces of libraries | 240 ms | 260 ms | 7.3 s | 291 MB |

bench/main.stet collects 4 million objects that are scattered in memory, with 1,000 tenants, and
changes nothing in between. It also times the same objects under a single tenant, which uses one core.

| The heap | One tenant | Billed, first | Billed, later |
|-|-:|-:|-:|
| Nothing is shared | 70 ms | 75 ms | 20 ms |
| A tenth is a library that every private object refers to | 75 ms | 95 ms | 20 ms |
| Half lives only through gifts | 70 ms | 70 ms | 20 ms |
| 100,000 tenants each share half with a neighbor | 75 ms | 150 ms | 25 ms |
| Everything is one shared library | 230 ms | 310 ms | 1 ms |
| Nearly every object is its own region, with hundreds of holders | 130 ms | 3.7 s | 3.8 s |

If 85% of the tenants only give that one library, its first collection takes about as long, and later
ones take 3 ms.

Marking works in batches, so it's slowest on one long chain, at about 30 ns for each object, or 170 ns
if each is a gift inside the last. The offers and gift roots are sorted for each collection, which takes
about 15 ns each.

A gift costs no more time once a collection has found that it has ended and that nothing live refers to
it. But each collection takes about 0.2 ns for each object that there was at the peak, given or not.

## Libraries that are reached by several routes
test/two_routes.stet and test/any_route.stet time these. With 2 million pieces and as many objects that
refer to them, a collection usually takes 0.4 to 0.9 s, for 10,000 tenants or 100,000. A first collection
can take 1.8 s if the referring objects are shared too. If each piece also refers to another at random,
with no cycles, every collection takes 1.2 to 2.2 s. Even without those references, one that stops half
of the tenants and warns the rest takes 1 to 2 s, and has taken 3.4 s.

A single tenant can give the pieces different keepers, by holding or giving many of them and not the entry
point. With 10,000 other holders and 200,000 pieces, each collection takes up to 0.3 s. With four times as
many of each, it takes about 3 s.

## Stopping
A collection that stops nobody reclaims nothing. Otherwise reclaiming takes at most about as long as
collecting again would. That includes about 20 ns for each object that it frees, which is most of the
time if a large library loses all its keepers. bench/stopping.stet times whole collections of 4 million
objects, by how many tenants they stop:

| The heap | Nobody | One | Half | Everyone |
|-|-:|-:|-:|-:|
| The server load | 35 ms | 65 ms | 80 ms | 115 ms |
| The same, with tenants that refer only to pieces | 110 ms | 160 ms | 165 ms | 165 ms |
| Nothing is shared | 30 ms | 50 ms | 65 ms | 85 ms |
| Everything is one shared library | 2 ms | 3 ms | 3 ms | 90 ms |
| Every object is a gift in a slot | 175 ms | 390 ms | 370 ms | 340 ms |
| Nearly every object is its own region | 3.5 s | 3.6 s | 3.6 s | 3.5 s |

A collection that both stops and warns also works out the inherited bytes, which can at most about
double the time.

## Statements
A collection that makes none is no slower. bench/statements.stet times whole collections, with
nothing changed in between:

| The heap | No statement | One | A tenth of the tenants' | Everyone's |
|-|-:|-:|-:|-:|
| The server load | 45 ms | 60 ms | 350 ms | 1.0 s |
| The same, with tenants that refer only to pieces | 95 ms | 95 ms | 200 ms | 480 ms |
| Nothing is shared | 25 ms | 45 ms | 65 ms | 270 ms |
| Everything is one shared library | 2 ms | 9 ms | 9 ms | 9 ms |
| Nearly every object is its own region | 4.6 s | 7.6 s | 8.6 s | 9.5 s |
| The worst case, below | 1 ms | 80 ms | 640 ms | 6.1 s |

Warning 6,000 holders of a million-object library takes about 10 ms. If each holds a different piece of
it too, their statements take 0.3 to 1.3 s.

The worst case is a library with many cross references and no cycles, whose users hold different pieces.
Each statement then takes about 1 ns for each shared object and reference. The table's has 200,000 objects
and 10,000 users. With a million objects and 6,000 users, everyone's statements take 22 s.
