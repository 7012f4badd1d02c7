// Cuts the plane into rows that run along a sweep, and are a few times as tall as most edges. This
// is only for speed: an edge of a fine net is then compared with its neighbors, and not with all
// that the sweep crosses.

import ./cycles { are_below }

// It's quicker to compare this few edges in one row than to sort them into several.
const few_edges = 128

pub data Rows {
  edges: List<List<Size>>,  // For each row, the edges that come near it, in their order.
  firsts: List<Size>,       // For each edge, the first row that it's in.
}

// `span_of` gives the least and the greatest distance of an edge across the sweep.
pub fn rows_of<T>(edges: [T], span_of: fn(T) -> (F64, F64)) -> Rows {
  claim never panics
  claim result.firsts.size == edges.size and are_below(result.edges, edges.size)

  if edges.size <= few_edges {
    return Rows {
      edges: [List.filled_by(edges.size, id => Size(id))],
      firsts: List.filled(edges.size, Size(0)),
    }
  }

  spans = edges.map(edge => span_of(edge))
  var bottom = F64.infinity(), top = -F64.infinity(), total = 0.0
  for (low, high) in spans {
    (bottom, top, total) = (min(bottom, low), max(top, high), total + (high - low))
  }

  height = max(4.0 * total, top - bottom) / F64(edges.size)
  last = ((top - bottom) / height).to_int_clamped(0, edges.size)

  var rows = List.filled(last + 1, List<Size>()), firsts = List<Size>()
  for id, (low, high) in spans {
    first = ((low - bottom) / height).to_int_clamped(0, last)
    for row in first..=((high - bottom) / height).to_int_clamped(0, last) { rows[row].push(id) }
    firsts.push(first)
  }

  Rows { edges: rows, firsts }
}
