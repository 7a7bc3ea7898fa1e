// What's known partway through looking up a group's endings.
part of endings

spec fn is_group_of(layout: Layout, group: Group, sheets: [Sheet]) -> Bool {
  sheets.size <= lanes and every lane, sheet in sheets { layout.holds(group, lane, sheet) }
}

// Says whether the first few of the box's scores are priced, on each sheet where it's open.
spec fn is_priced(
  values: [Lanes],
  setup: Setup,
  layout: Layout,
  table: [F64],
  sheets: [Sheet],
  box: BoxId,
  done: Int,
) -> Bool {
  every lane, sheet in sheets {
    if lane < lanes and can_price(setup, layout, sheet, box) {
      done <= values.size and done <= setup.outcomes.scores(box).size and every at in 0..done {
        identical(
          values[at][lane],
          ending_value(setup.game, layout, table, sheet, box, setup.outcomes.scores(box)[at]),
        )
      }
    }
  }
}
