// Reads part of a sorted map, without looking at the rest.
import sorted { SortedMap }
import ./proofs/lists { filter_is_slice }

// Returns copies of the values whose keys are from `start` up to `end`, in order of key.
pub fn values_in<V: Owned + Copy>(map: SortedMap<Int, V>, start: Int, end: Int) -> List<V> {
  proved require map.is_valid()
  claim identical(
    result,
    map.entries().filter(entry => start <= entry.key < end).map(entry => entry.value),
  )

  spec all = map.entries()
  spec rest = sorted.entries_from(all, start)
  spec first = sorted.count_below(all, start)
  spec last = first + sorted.count_below(rest, end)
  proof sorted.ranges_split_at_key(all, sorted.WrappedKey { key: start })
  proof sorted.ranges_split_at_key(rest, sorted.WrappedKey { key: end })
  prove identical(sorted.entries_below(rest, end), all[first..last])
  proof filter_is_slice(all, entry => start <= entry.key < end, first, last)
  map.iter().at_least(start).less_than(end).map((_, value) => value)
}
