import ./notation { spelled, wheel_of }

fn drawn(initials: Str, pointer: Int) -> Text { spelled(after_draw(wheel_of(initials), pointer)) }

test "a draw takes the whole run, wherever in it the pointer is" {
  expect drawn("LBBBPB", each(1, 2, 3)) == "LPB"
}

test "a run carries on across the seam, from either side" {
  expect drawn("LLBLPL", each(0, 1, 5)) == "BLP"
  expect run_at(wheel_of("LLBLPL"), 1) == Run { start: 5, length: 3 }
}

test "a run stops at the seam if another family is across it" {
  expect drawn("LLBLP", 0) == "BLP"
  expect drawn("LPBPP", 4) == "LPB"
}

test "a wheel of one family goes in one draw" {
  expect drawn("LLLL", each(0..4)) == ""
  expect drawn("B", 0) == ""
}

test "it makes no difference where the seam is" (before: List<Family>, after: List<Family>) {
  here = run_at(before + [Family.pike] + after, before.size)
  turned = run_at([Family.pike] + after + before, 0)
  expect here.length == turned.length
}
