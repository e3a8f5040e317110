// A letter is a moan, and a dot is a click.
fn hear(notation: Str) -> List<Sound> {
  notation.bytes.map(letter => match letter {
    'r' => :moan(:rise)
    'f' => :moan(:fall)
    'h' => :moan(:hum)
    'g' => :moan(:growl)
    else => :click
  })
}

test "an altered moan, a repeated phrase and a dropped click are one edit, either way round" {
  edited = hear(each("h..f.", "r..g.", "r..r..f.", "r..f.f.", "r.f.", "r..f"))
  expect are_one_edit_apart(hear("r..f."), edited)
  expect are_one_edit_apart(edited, hear("r..f."))
}

test "no edit, two edits or some other difference isn't one edit" {
  other =
    hear(each("r..f.", "h..g.", "rf.", "r.f", "r..r.f.", "r.gf.", "r..f.h.", "r..", "f.r..", ""))
  expect not are_one_edit_apart(hear("r..f."), other)
  expect not are_one_edit_apart(other, hear("r..f."))
}

test "the ear finds the order of a shuffled chain" {
  expect orders_that_fit(hear("r..f."), [hear("r.h.h."), hear("r.f."), hear("r.h.")]) == [[1, 2, 0]]
}

test "the ear finds both orders when one edit hides another" {
  expect orders_that_fit(hear("r..f."), [hear("h..f."), hear("g..f.")]) == [[0, 1], [1, 0]]
}

test "the ear finds no order when a version is missing" {
  expect orders_that_fit(hear("r..f."), [hear("r.f."), hear("r.h.h.")]).is_empty()
}
