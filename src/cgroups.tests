expect parse_membership("0::/user.slice/a:b.scope\n")
  == Membership { version: :two, names: ["user.slice", "a:b.scope"] }

expect parse_membership("3:cpuset:/x\n2:cpu,cpuacct:/y\n0::/z\n")
  == Membership { version: :one, names: ["y"] }

expect parse_membership("") == Membership { version: :two, names: [] }
expect parse_membership("nonsense\n") is none

expect parse_quota("150000", "100000\n") == 1_500_000
expect parse_quota("150000", "0") is none
