// What the bytes in the logs mean, in the terms that claims about writing and reading them share.
part of logs

// The bytes of each log.
pub type Contents = Map<LogNumber, List<u8>>

// Whether every read of these logs has agreed with `logged`.
pub spec fn hold(folder: io.Folder, logged: Contents) -> Bool {
  every log, contents in logged { io.holds(folder.name_of(file_name(log)), contents) }
}

spec fn bytes_at(logged: Contents, extent: Extent) -> [u8]? {
  contents = try logged.get(extent.log)
  end = extent.at + extent.size
  if end <= contents.size { contents[extent.at..end] } else { none }
}

// Whether a log has the bytes that were encoded for an entry at `start`, apart from its locator.
spec fn has_encoded(logged: Contents, log: LogNumber, start: Size, encoded: [u8]) -> Bool {
  logged.get(log) is some(contents)
    and start + encoded.size <= contents.size
    and every at in locator_size..encoded.size { contents[start + at] == encoded[at] }
}

// Whether anything that a change saved of the page that it replaced is right.
spec fn saves(logged: Contents, earlier: Earlier, page: Page) -> Bool {
  match earlier {
    :new_page => every byte in page { byte == 0 }
    :image(image) => bytes_at(logged, image) is some(saved) and saved == page
    :already_saved => true
  }
}

// Whether the redo at this extent turns one page into the other.
spec fn turns(logged: Contents, extent: Extent, before: Page, after: Page) -> Bool {
  opaque
  bytes_at(logged, extent) is some(saved) and any redo: Redo {
    bytes.spells(saved, redo) and patches_give(before, redo.patches, after)
  }
}

// Whether an entry is a true record of how one version of the pages became the next.
pub spec fn records(logged: Contents, entry: Entry, before: Version, after: Version) -> Bool {
  every number: PageNumber {
    if entry.pages.get(number) is some(change) {
      records_change(logged, change, page_in(before, number), page_in(after, number))
    } else {
      page_in(before, number) == page_in(after, number)
    }
  }
}

spec fn records_change(logged: Contents, change: PageChange, before: Page, after: Page) -> Bool {
  saves(logged, change.earlier, before) and turns(logged, change.redo, before, after)
}

// Whether, in any log that has these bytes after the interval, the entry records that `changed`
// was written over the pages that have been read.
spec fn is_true_entry(entry: Entry, encoded: [u8], interval: History, changed: Pages) -> Bool {
  every logged: Contents {
    every before: Version {
      every after: Version {
        if has_encoded(logged, interval.base.number, interval.end(), encoded)
            and page_file.holds(before)
            and interval.latest().page_count == before.size <= after.size
            and page_file.overwriting_gives(before, changed, after) {
          records(logged, entry, before, after)
        }
      }
    }
  }
}

// Whether what `first` replaced, with this redo replayed onto it, is the page.
pub spec fn replay_gives(
  logged: Contents,
  first: PageChange,
  replay: [Extent],
  page: Page,
) -> Bool {
  last = replay.last() else return saves(logged, first.earlier, page)
  any before: Page {
    replay_gives(logged, first, replay[..replay.size - 1], before)
      and turns(logged, last, before, page)
  }
}
