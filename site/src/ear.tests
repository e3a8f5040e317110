// A letter is a moan, and a dot is a click.
fn hear(notation: Str) -> List<Sound> {
  notation.bytes.map(letter => match letter {
    'r' => :moan(:rise)
    'f' => :moan(:fall)
    'h' => :moan(:hum)
    'g' => :moan(:growl)
    else => :click
  })
}

test "an altered moan, a repeated phrase and a dropped click are one edit, either way round" {
  edited = hear(each("h..f.", "r..g.", "r..r..f.", "r..f.f.", "r.f.", "r..f"))
  expect are_one_edit_apart(hear("r..f."), edited)
  expect are_one_edit_apart(edited, hear("r..f."))
}

test "no edit, two edits or some other difference isn't one edit" {
  other =
    hear(each("r..f.", "h..g.", "rf.", "r.f", "r..r.f.", "r.gf.", "r..f.h.", "r..", "f.r..", ""))
  expect not are_one_edit_apart(hear("r..f."), other)
  expect not are_one_edit_apart(other, hear("r..f."))
}

test "the ear finds the order of a shuffled chain" {
  expect orders_that_fit(hear("r..f."), [hear("r.h.h."), hear("r.f."), hear("r.h.")]) == [[1, 2, 0]]
}

test "the ear finds both orders when one edit hides another" {
  expect orders_that_fit(hear("r..f."), [hear("h..f."), hear("g..f.")]) == [[0, 1], [1, 0]]
}

test "the ear finds no order when a version is missing" {
  expect orders_that_fit(hear("r..f."), [hear("r.f."), hear("r.h.h.")]).is_empty()
}

// Every song that one edit could make of this one.
fn edits_of(song: [Sound]) -> List<List<Sound>> {
  var made = List<List<Sound>>()
  for at, sound in song {
    if sound == :click {
      made.push(song[..at] + song[at + 1..])
      continue
    }

    for other in hear("rfhg") {
      if other != sound { made.push(song[..at] + [other] + song[at + 1..]) }
    }

    for end in at + 1..=song.size { made.push(song[..end] + song[at..]) }
  }

  made
}

fn songs_up_to(size: Int) -> List<List<Sound>> {
  if size == 0 { return [[]] }
  [List<Sound>()] + songs_up_to(size - 1).flat_map(rest => hear("rf.").map(first => [first] + rest))
}

test "any two short songs are one edit apart just when some edit makes one of the other" {
  songs = songs_up_to(5)
  edits = songs.map(song => edits_of(song))
  expect songs.size == 364
  for i, a in songs {
    for j, b in songs {
      expect are_one_edit_apart(a, b) == (edits[i].has(b) or edits[j].has(a))
    }
  }
}

test "the ear finds every order of three short songs that fits, and no other" {
  songs = songs_up_to(2)
  original = hear("r.")
  orders: List<List<Int>> = [[0, 1, 2], [0, 2, 1], [1, 0, 2], [1, 2, 0], [2, 0, 1], [2, 1, 0]]
  for a in songs {
    for b in songs {
      for c in songs {
        later = [a, b, c]
        expect orders_that_fit(original, later) == orders.filter(order => {
          are_one_edit_apart(original, later[order[0]])
            and are_one_edit_apart(later[order[0]], later[order[1]])
            and are_one_edit_apart(later[order[1]], later[order[2]])
        })
      }
    }
  }
}
