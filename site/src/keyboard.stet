// Makes the keys work on any keyboard.

// The press as the shortcuts should hear it. A key that types a letter from A to Z or a digit goes
// by what it types. Any other, with no modifier, counts as the letter or top-row digit that a US
// keyboard has in its place.
pub fn as_heard(press: KeyEvent) -> KeyEvent {
  if press.shift or press.ctrl or press.alt or press.meta { return press }
  if press.key.size == 1 and press.key[0] is 'a'..='z' | 'A'..='Z' | '0'..='9' { return press }
  place = press.code.strip_prefix("Key") else press.code.strip_prefix("Digit") else return press
  if place.size == 1 { KeyEvent { ..press, key: place.lower_ascii() } } else { press }
}
