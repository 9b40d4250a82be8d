// Why `parents_first` leaves out the circular notes, and no others.
part of ancestry

// Once a count has stopped short of its limit, a higher limit adds nothing.
proof fn steps_are_capped(all_notes: [Note], at: Int, most: Int) {
  require most >= 1
  decreases most
  claim steps_up(all_notes, at, most - 1) == min(steps_up(all_notes, at, most), most - 1)

  parent = named_parent(all_notes, at) else return
  if most > 1 { steps_are_capped(all_notes, parent, most - 1) }
}

pub proof fn only_circles_are_left_out(all_notes: [Note], parent_indexes: [Size?], order: [Size]) {
  require are_parents(all_notes, parent_indexes)
  require has_parents_first(parent_indexes, order), is_complete(parent_indexes, order)
  claim has_all_but_circular(all_notes, order)

  pigeonhole_in_range(order, at => at, 0, all_notes.size)
  prove every turn, at in order { generation(all_notes, at) <= turn } by {
    ancestors_come_first(all_notes, parent_indexes, order, turn, all_notes.size)
  }

  prove every at in 0..all_notes.size {
    if not order.has(at) { is_circular(all_notes, at) }
  } by {
    steps_never_end(all_notes, parent_indexes, order, at, all_notes.size)
  }
}

proof fn ancestors_come_first(
  all_notes: [Note],
  parent_indexes: [Size?],
  order: [Size],
  turn: Int,
  most: Int,
) {
  require are_parents(all_notes, parent_indexes), has_parents_first(parent_indexes, order)
  require 0 <= turn < order.size
  decreases turn
  claim steps_up(all_notes, order[turn], most) <= turn

  parent = parent_indexes[order[turn]] else return
  earlier = order[..turn].find(parent) else return
  ancestors_come_first(all_notes, parent_indexes, order, earlier, most - 1)
}

proof fn steps_never_end(
  all_notes: [Note],
  parent_indexes: [Size?],
  order: [Size],
  at: Int,
  most: Int,
) {
  require are_parents(all_notes, parent_indexes), is_complete(parent_indexes, order)
  require 0 <= at < all_notes.size, not order.has(at), most >= 0
  decreases most
  claim steps_up(all_notes, at, most) == most

  parent = parent_indexes[at] else return
  if most > 0 {
    steps_never_end(all_notes, parent_indexes, order, parent, most - 1)
  }
}
