// A store's folder: moving it, linking to it, and its permissions.
import file_details
import io
import sim
import server/scenarios { CommandResult, run_command, wait, write_file }
import ../control
import ../main { files, output_of, timeless, with_machine, with_store }

fn copy_store(from: Str, to: Str) {
  io.make_folders("./{to}")
  for name, contents in files("{from}/") { write_file("{to}/{name}", contents) }
}

// What a command printed, and then what its store shows.
fn outcome(ran: CommandResult, folder: Str) -> List<Text> {
  [ran, run_command("{folder} history"), run_command("{folder} list --commit 2")].map(
    each => timeless("{each.exit_code} {each.stdout}{each.stderr}")
  ) + [run_command("{folder} list").stdout]
}

// Swaps a copy of one store for a copy of the other, before each of a command's file operations.
fn check_swaps(command: Str, first: Str, second: Str) {
  [on_first, on_second] = [first, second].map(store => {
    copy_store(store, "{store}-alone")
    outcome(run_command("{store}-alone {command}"), "{store}-alone")
  }) else panic("there are two")

  var operation = 0
  loop {
    operation += 1
    copy_store(first, "office")
    copy_store(second, "spare")
    (ran, swap) = sim.pause_at_file_operation(
      operation,
      1m,
      () => run_command("office {command}"),
      _ => {
        io.rename("office", "old")
        io.rename("spare", "office")
      },
    )

    if swap is none { return }

    // The files are compared first, since even a look can finish a killed rewind.
    kept_first = files("old/") == files("{first}/")
    kept_second = files("office/") == files("{second}/")
    expect (kept_second and outcome(ran, "old") == on_first)
      or (kept_first and outcome(ran, "office") == on_second)
    for folder in ["office", "old"] { io.remove_tree("./{folder}") }
  }
}

test "wherever its folder is swapped, a command works on one store and leaves the other untouched"
    with scenarios {
  sim.set_max_delay(0ms)  // `reach` prints the store's age, so that has to stay the same.
  with_machine(() => {
    for (store, values) in [("db", ["good", "bad", "bad"]), ("other", ["1", "22", "333"])] {
      _ = output_of("{store} init --keep 1h")
      for value in values { _ = output_of("{store} set a {value}") }
    }

    (circumstance, command) = each(
      ("", "set a new"),
      ("", "undo 2"),
      ("", "rewind --to 1"),
      ("", "get a --commit 1"),
      ("", "diff 1"),
      ("", "history"),
      ("", "history a"),
      ("", "reach"),
      ("interval is over", "delete a"),
      ("rewind was killed", "list"),
      ("rewind was killed", "undo 2"),
    )

    if circumstance == "interval is over" { wait(2h) }
    if circumstance == "rewind was killed" {
      folder = io.Folder.open_to_edit("db")
      control.save(folder, control.Control { ..control.load(folder), rewinding_to: 2 })
    }

    check_swaps(command, "db", "other")
  })
}

test "wherever its folder is swapped, a store is made in just one" with scenarios {
  with_machine(() => check_swaps("init", "empty", "also-empty"))
}

test "a store works through a link, and can be read without permission to write" with scenarios {
  with_store(() => {
    file_details.make_symlink("db", "link")
    expect output_of("link set a good") == "commit 1\n"
    wait(10m)
    expect output_of("link set a bad") == "commit 2\n"
    _ = output_of("link rewind --to 1")

    for name in io.list_names("db") { file_details.chmod("db/{name}", 0o400) }
    file_details.chmod("db", 0o500)
    for store in ["db", "link"] {
      expect output_of("{store} get a") == "good\n"
      for look in ["history", "history a", "reach", "undo 1 --preview", "rewind --to 0 --preview"] {
        _ = output_of("{store} {look}")
      }

      expect run_command("{store} set a b").exit_code == 3
    }
  })
}

test "a link in place of one of a store's files is reported, and not followed" with scenarios {
  with_store(() => {
    _ = output_of("db set a b")
    name = each("control", "pages", "000000000000.log")
    io.rename("db/{name}", "db/real")
    file_details.make_symlink("db/real", "db/{name}")
    ran = run_command(each("db get a", "db set a c"))
    expect ran.exit_code == 3 and ran.stderr.contains("symbolic link")
  })
}
