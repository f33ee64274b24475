// The value of `--heap`.

pub data HeapSize { bytes: Int } where bytes >= 1

pub HeapSize is Shown {
  fn text(self) -> Text { "{@bytes}" }
}

pub HeapSize is FromText {
  misfit = "must be from 1 to 2^63 - 1 bytes, written like 4096, 64K or 2M"

  fn read(text: Str) -> HeapSize? {
    (digits, unit) = if text.strip_suffix("K") is some(rest) {
      (rest, 1024)
    } else if text.strip_suffix("M") is some(rest) {
      (rest, 1024 * 1024)
    } else {
      (text, 1)
    }

    bytes = try (try digits.parse_digits(10)).checked_mul(unit)
    if bytes == 0 { none } else { HeapSize { bytes } }
  }
}
