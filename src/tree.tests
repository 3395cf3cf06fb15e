import io
import random
import system { FakeDisk }
import ./page_file { PageFile }
import ./workload {
  apply_to_model, differences_of, key_count, key_for, numbered, random_changes, random_commit,
  records_of,
}

with Fs, Disk, FileInfo, FileControl = FakeDisk.new()

test "the tree agrees with a plain map" (seed: u32) {
  file = PageFile(io.open_to_write("pages"))
  var pages = Draft(file, 0), model = Map<Text, Text>(), rng = random.new(seed)
  for _ in 0..20 {
    changes = random_changes(edit rng)
    apply(edit pages, changes)
    apply_to_model(edit model, changes)

    key = key_for(rng.below(key_count))
    expect get(pages, key) == model.get(key)
    for prefix in ["", "3/", key] { expect list(pages, prefix) == records_of(model, prefix) }
  }
}

test "the empty key and the empty value are like any others" {
  file = PageFile(io.open_to_write("pages"))
  var pages = Draft(file, 0)
  expect get(pages, "") is none and list(pages, "").is_empty()

  apply(edit pages, Map.of_pairs([("", some(""))]))
  expect get(pages, "") == ""
}

test "deleting everything frees every page" (seed: u32) {
  file = PageFile(io.open_to_write("pages"))
  var pages = Draft(file, 0), rng = random.new(seed)
  for _ in 0..10 { apply(edit pages, random_changes(edit rng)) }

  var deletions = Changes()
  for record in list(pages, "") { deletions[record.key] = none }
  apply(edit pages, deletions)

  count = pages.page_count
  for _ in 2..count { _ = pages.allocate() }
  expect pages.page_count == count and list(pages, "").is_empty()
}

test "a tree that's emptied in one transaction can be read and filled again" {
  file = PageFile(io.open_to_write("pages"))
  var pages = Draft(file, 0)
  apply(edit pages, numbered(0, 3000, "old"))
  apply(edit pages, numbered(0, 3000, none))
  expect get(pages, "key00000") is none

  apply(edit pages, numbered(0, 1, "new"))
  expect list(pages, "") == [Record { key: "key00000", value: "new" }]
}

test "leaves that are nearly empty are joined" {
  file = PageFile(io.open_to_write("pages"))
  var pages = Draft(file, 0)
  apply(edit pages, numbered(0, 3000, "some value"))
  expect read_root(pages) is :branch(children) and children.size > 15

  var deletions = numbered(0, 3000, none)
  deletions.retain((key, _) => not key.ends_with("00"))
  apply(edit pages, deletions)
  expect read_root(pages) is :leaf(records) and records.size == 30
}

test "any two versions of the tree differ just as plain maps do" (seed: u32) {
  file = PageFile(io.open_to_write("pages"))
  var pages = Draft(file, 0), model = Map<Text, Text>(), rng = random.new(seed)
  var versions: List<(Draft, Map<Text, Text>)> = [(copy pages, model)]
  for _ in 0..12 {
    changes = random_commit(edit rng, model)
    apply(edit pages, changes)
    apply_to_model(edit model, changes)
    versions.push((copy pages, model))

    for (earlier, records) in [versions[versions.size - 2], versions[rng.below(versions.size)]] {
      expect differences(earlier, pages) == differences_of(records, model)
      expect differences(pages, earlier) == differences_of(model, records)
    }
  }
}

test "comparing finds a change at the end of a long value, and reads no distant leaf" {
  var file = PageFile(io.open_to_write("pages"))
  long = "v".repeat(20_000)
  var first = Draft(file, 0), records = numbered(0, 9000, "some value")
  records["key07000"] = "{long}a"
  apply(edit first, records)
  (page_count, leaves) = (first.page_count, outline(first).leaves)
  file.stage(first.into_changed_pages())
  file.flush(0)

  before = Draft(file, page_count)
  var after = Draft(file, page_count)
  apply(edit after, Map.of_pairs([("key07000", some("{long}b")), ("key08999", none)]))
  for leaf in leaves[1..leaves.size / 2] {
    io.open_to_write("pages").write_at(Int(leaf) * 4096, "damaged")
  }

  expect differences(before, after) == [
    Difference { key: "key07000", from: "{long}a", to: "{long}b" },
    Difference { key: "key08999", from: "some value", to: none },
  ]
}
