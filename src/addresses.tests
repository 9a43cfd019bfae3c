import net

const samples: List<Text> = [
  "0.0.0.0", "0.0.0.1", "192.0.2.1", "192.0.2.2", "::ffff:192.0.2.1", "::ffff:192.0.2.2", "::1",
  "::2", "0:0:1::", "2001:db8::1", "2001:db8:0:ffff::2", "2001:db8:1::1", "3001:db8::1",
  "64:ff9b::c000:201", "64:ff9b::c000:202", "2002:c000:201::1", "2002:c000:202::1", "fe80::1",
  "fe80::2",
]

test "addresses are told apart as they are for sign-ups" {
  ips = samples.map(sample => addr.parse(sample) else panic("each sample is an IP address"))
  a = each(ips)
  for b in ips {
    shares_sign_ups = net.PeerKey.of(a, 7, true).network == net.PeerKey.of(b, 7, true).network
    expect (Address(a) == Address(b)) == shares_sign_ups
  }

  expect Address(a) != Address(none)
}
