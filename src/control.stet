// The control file, which says what the other files hold. It's small, and is replaced in one step.
import bytes { Bytes }
import io
import ./damage { Damaged }
import ./history { Commit, CommitNumber }
import ./policy { Policy }

pub data Control {
  policy: Policy,
  // The commit that each retained interval starts from, oldest first.
  bases: List<Commit>,
  // The latest commit that's safely in the page file, and where it ends in the newest log.
  checkpoint: Commit,
  log_size: Size,
  // The number for the first commit after the checkpoint.
  next_number: CommitNumber,
  // While this is set, the page file may be a mix of two commits.
  rewinding_to: CommitNumber? = none,
  // While this is set, the page file may have pages of any commit from the checkpoint to this one.
  checkpointing_to: CommitNumber? = none,
} where bases.size > 0

Control is Bytes { is_saved = true }

pub fn Control.new(policy: Policy, now: Moment) -> Control {
  empty = Commit { number: 0, time: now, page_count: 0, note: "" }
  Control { policy, bases: [empty], checkpoint: empty, log_size: 0, next_number: 1 }
}

pub fn Control.newest_base(self) -> read Commit { @bases[@bases.size - 1] }

pub const file_name = "control"

pub fn damage_in(folder: io.Folder) -> Damaged {
  Damaged { file: folder.name_of(file_name), offset: 0 }
}

pub fn load(folder: io.Folder) -> Control {
  block = folder.read(file_name)
  contents = damage.unsealed(block) else fail damage_in(folder)
  bytes.try_decode<Control>(contents) else fail damage_in(folder)
}

pub fn save(folder: io.Folder, control: Control) {
  claim if succeeds {
    any io.Folder.save(_, file, _, _, durable) returned _ { file == file_name and durable }
  }

  folder.save(file_name, damage.sealed(bytes.encode(control)))
}
