// site/test/keyboards.py tries whole layouts on the built page.

fn heard(key: Str, code: Str) -> Text { as_heard(KeyEvent { key, code }).key }

test heard {
  "й", "KeyQ"                 => "q"
  "Й", "KeyQ"                 => "q"
  "Dead", "KeyP"              => "p"
  "&", "Digit1"               => "1"
  "١", "Digit1"               => "1"
  "a", "KeyQ"                 => "a"
  "A", "KeyQ"                 => "A"
  "7", "Digit1"               => "7"
  "1", "Numpad1"              => "1"
  "End", "Numpad1"            => "End"
  "ж", "Semicolon"            => "ж"
  "й", ""                     => "й"
  "Enter", "KeyboardShortcut" => "Enter"
}

test "a letter or a digit goes by what it types, wherever its key is" {
  code = each("KeyQ", "KeyP", "Digit1", "Semicolon", "")
  for typed in "abcdefghijklmnopqrstuvwxyzABCDEFGHIJKLMNOPQRSTUVWXYZ0123456789".chars {
    expect heard("{typed}", code) == "{typed}"
  }
}

test "with a modifier, no key goes by its place" {
  plain = KeyEvent { key: "й", code: "KeyQ" }
  press = each(
    KeyEvent { ..plain, shift: true },
    KeyEvent { ..plain, ctrl: true },
    KeyEvent { ..plain, alt: true },
    KeyEvent { ..plain, meta: true },
  )

  expect as_heard(press).key == "й"
}
