// To hand destinations round is to give a first link the destination of a second, the second that
// of a third, and the third that of the first. If the second and third are the same link, it trades
// with the first. `changes.handed_round` says that for the claims.

import ./changes { handed_round }

// They're the indexes of three links, or of two if the second and third are the same.
pub spec fn can_hand_round(count: Int, first: Int, second: Int, third: Int) -> Bool {
  0 <= first < count
    and 0 <= second < count
    and 0 <= third < count
    and second != first
    and third != first
}

internal fn after_handing_round(
  added: [(Int, Int)],
  first: Size,
  second: Size,
  third: Size,
) -> List<(Int, Int)> {
  proved require can_hand_round(added.size, first, second, third)
  claim result == handed_round(added, first, second, third)

  var changed = copy added
  changed[second].1 = added[third].1
  changed[third].1 = added[first].1
  changed[first].1 = added[second].1
  changed
}

// Does the same to a list that has an item for each link's destination. The first swap gives the
// first link its new item, and leaves its old one with the second. The next swap passes that on to
// the third, in return for the third's. In a trade it does nothing, as the item is already in
// place.
internal fn hand_round<Item: Owned>(
  edit items: List<Item>,
  first: Size,
  second: Size,
  third: Size,
) {
  proved require can_hand_round(items.size, first, second, third)

  items.swap(first, second)
  items.swap(second, third)
}
