#!/usr/bin/env python3
"""Writes the longest words on the built page's buttons, since few draws or none would bring them."""
import json, sys

sys.dont_write_bytecode = True
from chromium import open_tab

SCREENS = [(390, 700), (667, 375), (740, 300), (750, 342), (844, 390)]
SCREENS += [(1024, 768), (1200, 720), (1280, 720), (1280, 900), (1366, 768)]

# These fit a button as it is, so that nothing moves under the marshal's finger.
USUAL = [
    ("Waiting for Haddad", "Held, and a runner isn't back yet"),
    ("Haddad is throwing", "The long jump measurer is due through"),
    ("Send the measurer", "The hammer measurer is in the way"),
    ("Release the 400 m", "Stone cold, and will soon withdraw"),
    ("Finished", "Won by Haddad and Moreau with 65.28 m"),
]

# For these a button may grow. The label is longer than any that the game has.
RARE = [
    ("Finished", "Won by Haddad and Moreau and Okafor and Jansen with 6.51w and 6.51 m and 6.51w and 6.51 m"),
    ("Waiting for Haddad and Moreau and Okafor", "On the way"),
]

# For each button in turn, it gives the words that don't show whole, and whether the button grew.
TRY_WORDS = """(words => [...document.querySelectorAll(".call")].map(button => {
  const parts = [button.querySelector("strong"), button.querySelector("small")];
  const write = texts => parts.forEach((part, i) => part.textContent = texts[i]);
  write(["Finished", "On the way"]);
  const size = () => [button.offsetWidth, button.offsetHeight].join(), usualSize = size();
  write(words);
  const box = button.getBoundingClientRect();
  const cut = parts.filter(part => {
    const range = new Range();
    range.selectNodeContents(part);
    const text = range.getBoundingClientRect();
    return part.scrollWidth > part.clientWidth || text.right > box.right || text.top < box.top
      || text.bottom > Math.min(box.bottom, innerHeight);
  });
  const outcome = [cut.map(part => part.textContent), size() != usualSize];
  write(["Finished", "On the way"]);
  return outcome;
}))"""


def font_size(tab, selector):
    return tab.run(f"parseFloat(getComputedStyle(document.querySelector('{selector}')).fontSize)")


with open_tab() as tab:
    # By these times each meet is showing a race's result.
    for meet, seconds in [("Club Night", 53), ("County Championships", 55)]:
        tab.start(meet, seconds)
        for width, height in SCREENS:
            where = f"{meet}, at {width} by {height}"
            tab.resize(width, height)
            assert font_size(tab, ".race-result") >= font_size(tab, ".call small"), where
            for words in USUAL + RARE:
                for cut, has_grown in tab.run(f"{TRY_WORDS}({json.dumps(words)})"):
                    assert not cut, f"{where}, {cut} is cut off"
                    assert not has_grown or words in RARE, f"{where}, {words} needs a larger button"
