// What the bytes in the logs mean, in the terms that claims about writing and reading them share.
part of logs

// The bytes of each log.
pub type Contents = Map<CommitNumber, List<u8>>

// Whether every read of these logs has agreed with `logged`.
pub spec fn hold(folder: Path, logged: Contents) -> Bool {
  every log, contents in logged { io.holds(path(folder, log).display(), contents) }
}

spec fn bytes_at(logged: Contents, extent: Extent) -> [u8]? {
  contents = try logged.get(extent.log)
  end = extent.at + extent.size
  if end <= contents.size { contents[extent.at..end] } else { none }
}

// Whether anything that a change saved of the page that it replaced is right.
spec fn saves(logged: Contents, earlier: Earlier, page: Page) -> Bool {
  match earlier {
    :new_page => every byte in page { byte == 0 }
    :image(image) => bytes_at(logged, image) is some(saved) and saved == page
    :already_saved => true
  }
}

// Whether the redo at this extent turns one page into the other.
spec fn turns(logged: Contents, extent: Extent, before: Page, after: Page) -> Bool {
  opaque
  bytes_at(logged, extent) is some(saved) and any redo: Redo {
    bytes.spells(saved, redo) and patches_give(before, redo.patches, after)
  }
}

// Whether what `first` replaced, with this redo replayed onto it, is the page.
pub spec fn replay_gives(
  logged: Contents,
  first: PageChange,
  replay: [Extent],
  page: Page,
) -> Bool {
  last = replay.last() else return saves(logged, first.earlier, page)
  any before: Page {
    replay_gives(logged, first, replay[..replay.size - 1], before)
      and turns(logged, last, before, page)
  }
}
