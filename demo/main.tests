import system { FakeStdout }

test "the demo fails the same rules, lists its near misses, and shows no private value but the country" {
  var stdout = FakeStdout.new()
  code = with Console = edit stdout { main() }
  expect code == 0
  printed = stdout.out.utf8_lossy()
  expect printed.contains("""
    Like the original, it fails:
      British postcode, at /customer
      shipped after ordering, at /shipped
      no repeated sku, at /lines
      line amount, at /lines/1

    It also shows how the near rules failed:
      British postcode, at /customer/postcode: the form is "99999"
      shipped after ordering, at /shipped: the gap is at most -1 and above -10
      line amount, at /lines/1: the gap is at most -0.1 and above -1

    Before you share it, check the values that survived:
      /customer/country = "GB" is unchanged (read by: British postcode)
    """)

  for secret in ["Ann Lee", "ann.lee", "C-20417", "4111111111111111", "Okafor", "INS-204"] {
    expect not printed.contains(secret)
  }
}
