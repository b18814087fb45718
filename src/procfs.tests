const stat_after_name = " R 1899 1899 1420 0 -1 4194304 109 0 0 0 1 20 300 4000 25 5 1 0 5819 "
  + "3133440 387 18446744073709551615 1 2 3 0 0 0 0 0 0 0 0 0 17 0 0 5 0 0 0 4 5 6 7 8 9 10 0\n"

test "a stat line is read, whatever the process calls itself" {
  name = each("cat", "", "a b", ") S 1 (", "two\nlines")
  expect parse_stat("1906 ({name}){stat_after_name}") == Stat {
    name,
    is_runnable: true,
    has_exited: false,
    parent: 1899,
    session: 1420,
    ticks: 4321,
    nice: 5,
    started: 5819,
    policy: :idle,
  }
}

expect parse_stat("") is none
expect parse_stat("1 (cut) R 0 1") is none
expect parse_stat("1 (a){stat_after_name.replace(" 25 5 ", " 25 20 ")}") is none

expect parse_schedstat("1138589 42 7\n") == Times { ran: 1_138_589, waited: 42 }
expect parse_schedstat("-1 0 0") is none
expect parse_schedstat("1 9223372036854775807 0") is none

test "a status file gives the affinity and the number of sleeps" {
  text = "Name:\tcat\nCpus_allowed:\t10d\nCpus_allowed_list:\t0,2-3,8\n"
    + "voluntary_ctxt_switches:\t12\nnonvoluntary_ctxt_switches:\t99\n"
  expect parse_status(text) == Status { sleeps: 12, affinity: [0, 2, 3, 8] }
  expect parse_status("Name:\tcat\n") is none
}

expect parse_autogroup("/autogroup-5 nice -3\n") == Autogroup.group(5, -3)
expect parse_autogroup("") == Autogroup.no_group
expect parse_autogroup("/autogroup-5 nice 20\n") is none

expect parse_census("0.20 0.18 0.12 1/80 11206\n") == Census { threads: 80, latest_id: 11206 }
expect parse_census("0.20 0.18 0.12 80 11206\n") is none

expect parse_stat("1 (a){stat_after_name.replace(" 4194304 ", " 4194308 ")}")?.has_exited == true

test "/proc/stat lists the online processors" {
  text =
    "cpu  9 0 9 9 9 0 9 105 0 0\ncpu0 1 0 1 5 5 0 8 46 0 0\ncpu2 6 0 1 4 1 0 3 59 0 0\nintr 1 0\n"
  expect parse_stolen_ticks(text) == Map.of_pairs([(0, Size(46)), (2, Size(59))])
  expect parse_stolen_ticks("intr 1 0\n") is none
}

test "a damaged stat line doesn't cause a panic" (position: u8, replacement: Text) {
  at = position % stat_after_name.size
  _ = parse_stat("1 (a){stat_after_name[..at]}{replacement}{stat_after_name[at..]}")
}
