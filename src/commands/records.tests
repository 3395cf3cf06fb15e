// Making a store, committing and reading records, and the exit codes.
import system
import server/scenarios {
  check_all_or_nothing, check_concurrent, run_command, start_command, write_file,
}
import ../main { batch, complaint, output_of, with_machine, with_store }

table Concurrent | arguments: Str {
  list           | "db list"
  set            | "db set b 2"
  delete         | "db delete a"
  rewind         | "db rewind --to 0"
}

test "records can be set, read, listed and deleted" with scenarios {
  with_store(() => {
    expect output_of("db list") == "\{}\n"
    expect output_of("db set ui/theme dark") == "commit 1\n"
    expect output_of("db apply -", `{"net/proxy": "a\nb", "net/dns": "é"}`) == "commit 2\n"
    expect output_of("db get net/proxy") == "a\nb\n"
    expect output_of("db list net/") == "\{\n  \"net/dns\": \"é\",\n  \"net/proxy\": \"a\\nb\"\n}\n"

    expect output_of("db delete net/dns") == "commit 3\n"
    expect output_of("db apply -", `{"net/proxy": null}`) == "commit 4\n"
    expect output_of("db list") == "\{\n  \"ui/theme\": \"dark\"\n}\n"
    expect run_command("db get net/dns") == complaint(1, "there's no such key")
  })
}

test "mistakes are refused, and commit nothing" with scenarios {
  with_store(() => {
    expect run_command("db init") == complaint(1, "there's already a store in that folder")
    expect run_command("other set a b") == complaint(1, "there's no store in that folder")
    expect run_command("db apply x") == complaint(2, "\"x\": no such file or folder")
    for input in [`{"a": "b"`, `{"a": 1}`, `{"a": "b", "a": "c"}`, ""] {
      expect run_command("db apply -", input: input).exit_code == 2
    }

    expect run_command("db set a {system.decode_file_name([0xff])}")
      == complaint(2, "an argument isn't UTF-8")
    for option in ["--interval 0s", "--interval-commits 0", "--keep 0s"] {
      expect run_command("other init {option}").exit_code == 2
    }

    expect output_of("db set a b") == "commit 1\n"
    expect output_of("--help").contains("usage")
  })
}

test "damage is reported with its place" with scenarios {
  with_store(() => {
    _ = output_of("db set a b")
    write_file("db/pages", "")
    expect run_command("db get a") == complaint(3, "db/pages is damaged at byte 4096")
  })
}

test "a reader that goes away ends the tool with 141" with scenarios {
  with_store(() => {
    process = start_command("db list")
    process.close_output()
    expect process.wait_for_exit(1m) == 141
  })
}

test "whatever fails, a store is made or it isn't" with scenarios {
  with_machine(() => check_all_or_nothing("db init", reads: ["db list"]))
}

test "whatever fails, a commit is whole or isn't made" with scenarios {
  with_store(() => {
    _ = output_of("db apply -", batch(0, 6, "a"))
    check_all_or_nothing("db apply -", input: batch(4, 10, "b"), reads: ["db list"])
  })
}

test "two commands at once act as if one ran after the other" (
  first: Concurrent,
  second: Concurrent,
) with scenarios {
  with_store(() => {
    _ = output_of("db set a 1")
    check_concurrent(first.arguments, second.arguments, reads: ["db list"])
  })
}

test "of two commands that make a store at once, one is refused" with scenarios {
  with_machine(() => {
    check_concurrent("db init", "db init --keep 1h", reads: ["db list"])
  })
}
