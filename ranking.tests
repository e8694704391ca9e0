// A number picks one of the groups that are ranked.
type Step = gain | gain_five | lose(u8) | remove_sparsest

test "groups stay sorted, and the fullest with room is offered" (steps: List<Step>, size: u8) {
  slots = Int(size % 4) + 1
  var ranking = Ranking.new(slots), positions = Positions(), used = List<u16>()
  for step in steps {
    if step is :lose(pick) {
      if ranking.order.is_empty() { continue }
      group = ranking.order[Int(pick) % ranking.order.size]
      used[Int(group)] -= 1
      ranking.demote(group, used[Int(group)], edit positions)
      if used[Int(group)] == 0 { expect ranking.remove_sparsest() == group }
    } else if step is :remove_sparsest {
      fewest = used.filter(n => n > 0).min() else continue
      expect replace(edit used[Int(ranking.remove_sparsest())], 0) == fewest
    } else {
      for _ in 0..if step is :gain { 1 } else { 5 } {
        expect ranking.fullest_with_room().map(group => used[Int(group)])
          == used.filter(n => 0 < n < slots).max()

        if ranking.fullest_with_room() is none {
          ranking.add_empty(GroupId(u32(used.size)), edit positions)
          used.push(0)
        }

        group = try ranking.fullest_with_room()
        used[Int(group)] += 1
        ranking.promote(used[Int(group)])
      }
    }

    expect ranking.order.map(group => used[Int(group)])
      == used.filter(n => n > 0).sorted().reversed()
    expect Set.of(ranking.order).size == ranking.order.size
    expect ranking.spare_groups() == (ranking.order.size * slots - used.sum(n => Int(n))) / slots
  }
}
