import system { FakeStdout }

test "the demo fails the same rules, and shows nothing private but the country" {
  var stdout = FakeStdout.new()
  code = with Console = edit stdout { main() }
  expect code == 0
  printed = stdout.out.utf8_lossy()
  expect printed.contains("""
    Like the original, it fails:
      British postcode, at /customer
      shipped after ordering, at /shipped
      no repeated sku, at /lines
      line amount, at /lines/1

    Before you share it, check the values that survived:
      /customer/country = "GB" is unchanged (read by: British postcode)
    """)

  for secret in ["Ann Lee", "ann.lee", "C-20417", "4111111111111111", "Okafor", "INS-204"] {
    expect not printed.contains(secret)
  }
}
