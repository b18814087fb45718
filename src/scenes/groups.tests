// Sessions and control groups, as they are read and as they are lowered.
import system
import server/scenarios { write_file }
import ../fake_proc { Running, measure }
import ../main { two_sessions, with_tool }
import ../proc_files { group_sessions }
import ../reports { refusal, row }

// Returns the two jobs, with these lines in their `cgroup` files.
fn in_control_groups(first: Str, second: Str) -> List<Running> {
  [Running { ..two_sessions[0], cgroup: first }, Running { ..two_sessions[1], cgroup: second }]
}

test "sessions don't count when the kernel doesn't group them" with scenarios {
  with_tool(() => {
    group_sessions(false)
    expect row(measure(two_sessions, "100"), 100) == "100 blender no group 4 19 0.06 1.00 +0.94"
  })
}

test "a remedy names the job's own process, and warns of others in the session" with scenarios {
  processes = [
    Running { id: 90, session: 7, nices: [19, 19], percent: 0 },
    Running { id: 95, session: 7, nices: [19], percent: 50 },
    Running { id: 100, session: 7, nices: [19], percent: 50 },
    two_sessions[1],
  ]
  with_tool(() => {
    expect measure(processes, "100").stdout.ends_with(
      "    # That includes 1 busy thread of other work.\n    echo 5 > /proc/100/autogroup\n"
    )
  })
}

test "a control group overrides sessions, but only where the cpu controller is on" with scenarios {
  processes = in_control_groups("0::/user/a", "0::/user/b")
  with_tool(() => {
    expect row(measure(processes, "100"), 100).contains(" session 7 (nice 0) 4 19 1.00 ")

    write_file("/sys/fs/cgroup/user/cpu.weight", "100\n")
    expect row(measure(processes, "100"), 100).contains(" group /user (weight 100) 4 19 0.06 ")

    write_file("/sys/fs/cgroup/user/a/cpu.weight", "300\n")
    write_file("/sys/fs/cgroup/user/b/cpu.weight", "100\n")
    write_file("/sys/fs/cgroup/user/cpu.max", "max 100000\n")
    expect row(measure(processes, "100"), 100).contains(" group /user/a (weight 300) 4 19 1.50 ")

    write_file("/sys/fs/cgroup/user/cpu.max", "40000 100000\n")
    expect row(measure(processes, "100"), 100).contains(" 4 19 0.30 ")
  })
}

test "sessions don't count inside a container's control group" with scenarios {
  with_tool(() => {
    write_file("/sys/fs/cgroup/cpu.weight", "100\n")
    expect row(measure(two_sessions, "100"), 100).contains(" group / (weight 100) 4 19 0.06 ")
  })
}

test "a control group's remedy is its weight" with scenarios {
  with_tool(() => {
    write_file("/sys/fs/cgroup/a/cpu.weight", "100\n")
    expect measure(in_control_groups("0::/a", "0::/"), "100").stdout
      .ends_with("    # It may need root.\n    echo 32 > /sys/fs/cgroup/a/cpu.weight\n")
  })
}

test "a command names the control group that was read, whatever is in its name" with scenarios {
  with_tool(() => {
    // A command that named one of these look-alikes would raise it.
    for other in ["a", "a\u{fffd}"] { write_file("/sys/fs/cgroup/{other}/cpu.weight", "1\n") }

    (name, escaped) = each(
      ("a\t", `a\011`),
      ("a\r", `a\015`),
      ("a\u{202e}", `a\342\200\256`),
      ("'%s\\\u{1b}", `\047\045s\134\033`),
      (system.decode_file_name(['a', 0xff])[..], `a\377`),
    )
    write_file("/sys/fs/cgroup/{name}/cpu.weight", "100\n")
    expect measure(in_control_groups("0::/{name}", "0::/"), "100").stdout
      .ends_with("\n    echo 32 > \"$(printf '/sys/fs/cgroup/{escaped}/cpu.weight')\"\n")
  })
}

test "version 1 of control groups is read too" with scenarios {
  processes = in_control_groups("1:cpu,cpuacct:/a", "1:cpu,cpuacct:/")
  with_tool(() => {
    write_file("/sys/fs/cgroup/cpu/release_agent", "")
    write_file("/sys/fs/cgroup/cpu/cpu.shares", "1024\n")
    expect row(measure(processes, "100"), 100).contains(" no group ")

    write_file("/sys/fs/cgroup/cpu/a/cpu.shares", "3072\n")
    write_file("/sys/fs/cgroup/cpu/a/cpu.cfs_quota_us", "-1\n")
    result = measure(processes, "100 200")
    expect row(result, 100).contains(" group /a (shares 3072) 4 19 1.50 ")
    expect row(result, 200).contains(" session 8 (nice 0) 2 0 0.50 ")

    write_file("/sys/fs/cgroup/cpu/a/cpu.cfs_quota_us", "25000\n")
    write_file("/sys/fs/cgroup/cpu/a/cpu.cfs_period_us", "100000\n")
    expect row(measure(processes, "100"), 100).contains(" 4 19 0.25 ")
  })
}

test "version 1's remedy is its shares, and a quota that can't be read is an error" with scenarios {
  processes = in_control_groups("1:cpu:/a", "1:cpu:/")
  with_tool(() => {
    write_file("/sys/fs/cgroup/cpu/a/cpu.shares", "1024\n")
    expect measure(processes, "100").stdout
      .ends_with("\n    echo 335 > /sys/fs/cgroup/cpu/a/cpu.shares\n")

    write_file("/sys/fs/cgroup/cpu/a/cpu.cfs_quota_us", "lots\n")
    write_file("/sys/fs/cgroup/cpu/a/cpu.cfs_period_us", "100000\n")
    expect measure(processes, "100")
      == refusal("/sys/fs/cgroup/cpu/a/cpu.cfs_quota_us isn't in the expected format")
  })
}
