// Lemmas for why following who waits for whom finds every circle.
part of circle

proof fn closed_group_has_circle(layout: Layout, group: [Size]) {
  require is_closed(layout, group)
  claim has_circle(layout)
}
