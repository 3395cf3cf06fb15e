import io
import random
import system { FakeDisk }
import ./page_file { PageFile }
import ./workload { apply_to_model, key_count, key_for, numbered, random_changes, records_of }

with Fs, Disk, FileInfo, FileControl = FakeDisk.new()

test "the tree agrees with a plain map" (seed: u32) {
  file = PageFile(io.open_to_write("pages"))
  var pages = Draft(file, 0), model = Map<Text, Text>(), rng = random.new(seed)
  for _ in 0..20 {
    changes = random_changes(edit rng)
    apply(edit pages, changes)
    apply_to_model(edit model, changes)

    key = key_for(rng.below(key_count))
    expect get(pages, key) == model.get(key)
    for prefix in ["", "3/", key] { expect list(pages, prefix) == records_of(model, prefix) }
  }
}

test "the empty key and the empty value are like any others" {
  file = PageFile(io.open_to_write("pages"))
  var pages = Draft(file, 0)
  expect get(pages, "") is none and list(pages, "").is_empty()

  apply(edit pages, Map.of_pairs([("", some(""))]))
  expect get(pages, "") == ""
}

test "deleting everything frees every page" (seed: u32) {
  file = PageFile(io.open_to_write("pages"))
  var pages = Draft(file, 0), rng = random.new(seed)
  for _ in 0..10 { apply(edit pages, random_changes(edit rng)) }

  var deletions = Changes()
  for record in list(pages, "") { deletions[record.key] = none }
  apply(edit pages, deletions)

  count = pages.page_count
  for _ in 2..count { _ = pages.allocate() }
  expect pages.page_count == count and list(pages, "").is_empty()
}

test "a tree that's emptied in one transaction can be read and filled again" {
  file = PageFile(io.open_to_write("pages"))
  var pages = Draft(file, 0)
  apply(edit pages, numbered(0, 3000, "old"))
  apply(edit pages, numbered(0, 3000, none))
  expect get(pages, "key00000") is none

  apply(edit pages, numbered(0, 1, "new"))
  expect list(pages, "") == [Record { key: "key00000", value: "new" }]
}

test "leaves that are nearly empty are joined" {
  file = PageFile(io.open_to_write("pages"))
  var pages = Draft(file, 0)
  apply(edit pages, numbered(0, 3000, "some value"))
  expect read_root(pages) is :branch(children) and children.size > 15

  var deletions = numbered(0, 3000, none)
  deletions.retain((key, _) => not key.ends_with("00"))
  apply(edit pages, deletions)
  expect read_root(pages) is :leaf(records) and records.size == 30
}
