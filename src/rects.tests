const square = Rect { left: 0, top: 0, right: 9, bottom: 9 }

test "a hole in the middle leaves four pieces" {
  expect subtract(square, [Rect { left: 3, top: 4, right: 5, bottom: 6 }]) == [
    Rect { left: 0, top: 0, right: 9, bottom: 4 },
    Rect { left: 0, top: 6, right: 9, bottom: 9 },
    Rect { left: 0, top: 4, right: 3, bottom: 6 },
    Rect { left: 5, top: 4, right: 9, bottom: 6 },
  ]
}

test "a hole that only touches an edge cuts nothing" {
  expect subtract(square, [Rect { left: 9, top: 2, right: 12, bottom: 4 }]) == [square]
}

test "holes that cover everything leave nothing" {
  expect subtract(square, [Rect { ..square, right: 6 }, Rect { ..square, left: 4 }]).is_empty()
}
