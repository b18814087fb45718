expect nice_weight(0) == 1024
expect thread_weight(:idle, -20) == thread_weight(:idle, 19)
expect GroupPriority.cpu_weight(100).weight() == nice_weight(0)
expect GroupPriority.cpu_shares(1024).weight() == nice_weight(0)
expect GroupPriority.cpu_weight(0).weight() == thread_weight(:idle, 0)

test "each step of nice is a factor of about 1.25" {
  nice = each(-20..19)
  ratio = F64(nice_weight(nice)) / F64(nice_weight(nice + 1))
  expect 1.2 <= ratio <= 1.28
}
