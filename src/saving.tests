import server/scenarios { check_all_or_nothing, read_file, run_command, write_file }

fn save_in_pieces() -> u8 {
  save_or_print(
    "new",
    sync_bytes: 4,
    add => for piece in ["one ", "tw", "o ", "three"] { add(piece) },
  ) catch _ {
    return 1
  }

  0
}

test "a file that's synced on the way is still saved whole or not at all" with scenarios {
  scenarios.run(save_in_pieces, autostart: false, () => {
    expect run_command("").exit_code == 0 and read_file("new") == "one two three"
    write_file("new", "yesterday's")
    check_all_or_nothing("")
  })
}
