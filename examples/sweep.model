var salt[4, 50]
var total
for step in 2..4 {
  for i in 0..50 {
    salt[step, i] = salt[step - 1, i] + 1
    total += salt[step, i]
  }
}
print "total", total
