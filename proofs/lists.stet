// A lemma about any list, which the searches of a run and of a sorted map both need.

pub proof fn filter_is_slice<T: Exact>(all: [T], is_wanted: fn(T) -> Bool, start: Int, end: Int) {
  require 0 <= start <= end <= all.size
  require every at, each in all { is_wanted(each) == (start <= at < end) }
  claim identical(all.filter(is_wanted), all[start..end])

  filter_none(all[..start], is_wanted)
  filter_all(all[start..end], is_wanted)
}
