fn time_of(speed: Speed, bytes: u16, hubs: u8) -> Int {
  Transfer { address: 1, speed, bytes, hubs }.time()
}

test time_of {
  :high, 0, 0       => 1_000
  :high, 1024, 0    => 21_480
  :high, 1024, 3    => 21_480
  :full, 192, 0     => 158_760
  :full, 192, 2     => 168_760
  :low, 4, 0        => 89_000
  :low, 4, 1        => 109_000
  :low, 65_535, 255 => 414_757_750
}

test "a transfer's word has the documented layout" {
  transfer = Transfer { address: 0x1234, speed: :high, bytes: 0xabcd, hubs: 0x56 }
  expect transfer.pack() == 0x2_56_abcd_1234
  expect Transfer.unpack(0x2_56_abcd_1234) == transfer
  expect Transfer.unpack(0x3_56_abcd_1234) is none
  expect Transfer { ..transfer, endpoint: 15 }.pack() == 0x3e_56_abcd_1234
  expect Transfer.unpack(0x42_56_abcd_1234) is none
}

test "every transfer survives packing" (transfer: Transfer) {
  expect Transfer.unpack(transfer.pack()) == transfer
}

test "a cue's word has the documented layout" {
  expect Cue { version: 0x123, level: 10 }.pack() == 0x123a
  expect Cue.unpack(0xffff_ffff_ffff_ffff) == Cue { version: no_end, level: 15 }
}
