#!/usr/bin/env python3
"""Plays the built page on keyboards other than a US one, which a page test can't do."""
import sys

sys.dont_write_bytecode = True
from chromium import open_tab


def state(tab):
    """All that an order or a pause changes."""
    return tab.run("[document.querySelector('main').className, document.querySelector('.cards').innerHTML]")


def afresh(tab, key, code, modifier=""):
    """Presses one key at 20 s of the Grand Final, and returns whether it did anything."""
    tab.start("Grand Final", 20)
    before = state(tab)
    tab.press(key, code, modifier)
    return state(tab) != before


def warmed(tab):
    """Those in the hammer whose peak is at 26 s, as it is after a warm-up at 20 s."""
    return tab.texts(".at-hammer .entrant:has(.peak[x='260']) .name")


def chosen(tab):
    return tab.texts(".is-chosen .name")


def is_paused(tab):
    return tab.texts(".briefing h2") == ["Paused"]


def russian_keys_go_by_their_places(tab):
    assert afresh(tab, "й", "KeyQ") and warmed(tab) == ["Holm"] and chosen(tab) == []
    assert afresh(tab, "ф", "KeyA") and chosen(tab) == ["Holm"] and warmed(tab) == []
    assert afresh(tab, "з", "KeyP") and is_paused(tab)
    tab.press("з", "KeyP", "ctrl")
    assert is_paused(tab)
    tab.press("з", "KeyP")
    assert not is_paused(tab)
    for key, code in [("й", "KeyQ"), ("ф", "KeyA"), ("з", "KeyP")]:
        assert not afresh(tab, key, code, "ctrl")


def french_numbers_need_no_shift(tab):
    for key, modifier in [("&", ""), ("1", "shift")]:
        assert afresh(tab, key, "Digit1", modifier)
        assert tab.texts(".at-hammer .call strong") == ["Banda is throwing"]
    assert afresh(tab, "a", "KeyQ") and chosen(tab) == ["Holm"] and warmed(tab) == []
    assert not afresh(tab, "!", "Digit1", "shift")


with open_tab() as tab:
    russian_keys_go_by_their_places(tab)
    french_numbers_need_no_shift(tab)
