// The ideas that the other definitions share. The code has its own versions, such as
// `Limits.window_share` and `Windows.covers`. Keep them apart, or one slip would change both the
// code and the claims that check it.
import ../limits { Limits }
import ../pieces { Item }
import ../windows { Window }

pub spec fn window_share(limits: Limits) -> Int { limits.budget - limits.head - limits.tail }

// Whether a window holds the item, if its flag is at `center`: the item is light, and in its reach.
pub spec fn is_in_window<T: Owned>(item: Item<T>, center: Int, limits: Limits) -> Bool {
  item.weight <= window_share(limits) and -limits.before <= item.position - center <= limits.after
}

pub spec fn is_in_any_window<T: Owned>(item: Item<T>, windows: [Window], limits: Limits) -> Bool {
  any window in windows { is_in_window(item, window.position, limits) }
}
