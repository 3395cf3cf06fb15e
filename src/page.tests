test "a page that hasn't changed needs no patch" {
  expect patches_between(blank_page(), blank_page()).is_empty()
}

test "changes that are close share a patch, and others get their own" {
  var after = blank_page()
  for at in [0, 40, page_size - 1] { after[at] = 1 }

  patches = patches_between(blank_page(), after)
  expect patches.map(patch => (patch.at, patch.bytes.size)) == [(0, 64), (4064, 28)]
  expect patched(blank_page(), patches) == after
}
