import ./collector { Collector }
import ./fixtures { borrow_each, nth, roots_of, store_of }
import ./gift_trace { GiftView }

// Collects objects of one byte, and returns the first tenant's amounts. Each root is a line.
fn first_amounts(links: [List<u32>], roots: [List<u32>]) -> List<Int> {
  var store = store_of(links), collector = Collector.new()
  tenants = roots.map(objects => roots_of(objects))
  totals = collector.collect(edit store, borrow_each(tenants), GiftView {})
  request = Request {
    line_count: u32(roots[0].size),
    starts: List.filled_by(roots[0].size, at => Arrival { line: u32(at), node: nth(roots[0][at]) }),
    total: totals.private_bytes[0] + totals.share_bytes[0],
  }

  found = Census.new(totals.commons, collector.summaries, collector.marks.labels)
  itemize(store, found, [request])[0]
}

const chain: List<List<u32>> = [[2], [3], [4], [5], [6], [7], [8], []]

test "private objects that two lines reach are in the overlap, however late the second comes" {
  expect first_amounts([[2], [3], [4], [5], [6], [5], [5]], [[1, 7]]) == [4, 1, 2]
}

test "two lines that are in one cycle have nothing of their own" {
  expect first_amounts([[2], [1, 3], []], [[1, 2]]) == [0, 0, 3]
}

test "a summary is divided where another line enters it" {
  expect first_amounts(chain, [[1], [1]]) == [4, 0]
  expect first_amounts(chain, [[1, 3], [1]]) == [1, 0, 3]
}

test "a line pays less from where a tenant with no statement joins it" {
  expect first_amounts(chain, [[1], [1], [3]]) == [3, 0]
}

expect first_amounts(chain, [[], [1]]) == [0]
