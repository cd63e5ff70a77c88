test "a process's standing is read, whatever its name" {
  stat = "12 (a) S 1 (b) T 11 12 10 34816 13 {"0 ".repeat(24)}{each(1, 4097)} 65536 0\n"
  expect parse_stat(12, stat) == Standing {
    process: 12,
    parent: 11,
    group: 12,
    session: 10,
    foreground: 13,
    ignores_hang_up: true,
  }

  expect parse_stat(12, "12 (a) S 11 12 10 34816 13") fails error.Error { .. }
}
