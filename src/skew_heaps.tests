type Pile = Int where 0 <= it < 16
type Action = merge(Pile, Pile) | pop(Pile)

test "the heaps match sorted lists" (actions: List<Action>) {
  var heaps = SkewHeaps(8), roots = List.filled_by(8, item => some(Size(item)))
  for _ in 0..8 { roots.push(heaps.add()) }
  var lists = List.filled_by(16, item => List.filled(1, Size(item)))
  for action in actions {
    match action {
      :merge(into, from) => if into != from {
        moved = roots[from].take()
        roots[into] = heaps.merge(roots[into], moved)
        lists[into] = (lists[into] + lists[from]).sorted()
        lists[from].clear()
      }
      :pop(pile) => if roots[pile] is some(least) {
        expect least == lists[pile].remove(0)
        roots[pile] = heaps.pop(least)
      }
    }
  }

  for pile, list in lists {
    for item in list {
      expect roots[pile] == item
      roots[pile] = heaps.pop(item)
    }

    expect roots[pile] is none
  }
}
