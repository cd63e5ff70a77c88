test parse_call {
  "73 0x3 0x1 0x0", :x86_64                => :lock(:flock(false), 3)
  "73 0x3 0x2 0x0", :x86_64                => :lock(:flock(true), 3)
  "73 0xffffffff00000003 0x2 0x0", :x86_64 => :lock(:flock(true), 3)
  "72 0x1a 0x7 0x7ffc", :x86_64            => :lock(:fcntl, 26)
  "25 0x3 0x26 0x7ffc", :aarch64           => :lock(:fcntl, 3)
  "72 0x3 0x6 0x7ffc", :x86_64             => none
  "73 0x3 0x2 0x0", :aarch64               => :input(73, 3)
  "0 0x0 0x7 0x400", :x86_64               => :input(0, 0)
  "270 0x1 0x7ffc 0x0", :x86_64            => :input(270, 1)
  "270 0x0 0x0 0x0", :x86_64               => none
  "230 0x1 0x0 0x7ffc", :x86_64            => none
  "-1 0x7ffc 0x7f40", :x86_64              => none
  "running", :x86_64                       => none
}
