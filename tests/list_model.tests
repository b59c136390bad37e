// A model of a tree, which is a list of rows in the order they were inserted. It's searched from
// end to end.
import intervaltree { Entry, IntervalTree, Range }
import ../number_line { ascending, first_step, includes, nonempty_ranges_below, share_a_step }

pub data Row { range: Range<Int>, value: Int }

fn rows_of(entries: [read Entry<Int, Int>]) -> List<Row> {
  entries.map(found => Row { range: found.range, value: found.value })
}

// Tries every point and every range, from below the endpoint 0 to beyond the endpoint 5.
pub fn expect_same_answers(tree: IntervalTree<Int, Int>, model: [Row]) {
  rows = model.sorted_by(row => first_step(row.range.lower))
  expect tree.size == rows.size and rows_of(tree.entries()) == rows
  for point in -1..7 {
    expect rows_of(tree.covering(point, ascending))
      == rows.filter(row => includes(row.range, point))
  }

  for query in nonempty_ranges_below(7) {
    expected = rows.filter(row => share_a_step(row.range, query))
    expect rows_of(tree.overlapping(query, ascending)) == expected
    expect tree.first_overlapping(query, ascending)?.value == expected.first()?.value
  }
}
