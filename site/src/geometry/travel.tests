import ../catalog

test "in every window, the arrow keys lead from any pane to all the others on its sheet" {
  set_time_limit(3m)
  pattern = each(catalog.all()).pattern()
  steps = List.filled_by(
    pattern.pane_count(),
    pane => Arrow.all.map(arrow => next_pane(pattern, pane, arrow)),
  )
  for start in 0..pattern.pane_count() {
    var reached: List<Size> = [start], done = 0
    while done < reached.size {
      for next in steps[reached[done]] {
        if not reached.has(next) { reached.push(next) }
      }

      done += 1
    }

    expect reached.sorted() == pattern.panes_of(pattern.side_of(start))
  }
}
