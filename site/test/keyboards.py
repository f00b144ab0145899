#!/usr/bin/env python3
"""Plays the built page on keyboards other than a US one, which a page test can't do."""
import random, string, sys

sys.dont_write_bytecode = True
from chromium import open_tab

# What each layout types in the places of these US keys, without Shift and with it. "•" is a dead key.
PLACES = "1234567890qwertyuiopasdfghjkl;zxcvbnm,./"
LAYOUTS = {
    "US": (PLACES, "!@#$%^&*()QWERTYUIOPASDFGHJKL:ZXCVBNM<>?"),
    "Russian": ("1234567890йцукенгшщзфывапролджячсмитьбю.", '!"№;%:?*()ЙЦУКЕНГШЩЗФЫВАПРОЛДЖЯЧСМИТЬБЮ,'),
    "Greek": ("1234567890;ςερτυθιοπασδφγηξκλ•ζχψωβνμ,./", "!@#$%^&*():•ΕΡΤΥΘΙΟΠΑΣΔΦΓΗΞΚΛ•ΖΧΨΩΒΝΜ<>?"),
    "French": ("&é\"'(-è_çàazertyuiopqsdfghjklmwxcvbn,;:!", "1234567890AZERTYUIOPQSDFGHJKLMWXCVBN?./§"),
    "Czech": ("+ěščřžýáíéqwertzuiopasdfghjklůyxcvbnm,.-", '1234567890QWERTZUIOPASDFGHJKL"YXCVBNM?:_'),
    "US Dvorak, with a dead key": ("1234567890•,.pyfgcrlaoeuidhtns;qjkxbmwvz", "!@#$%^&*()•<>PYFGCRLAOEUIDHTNS:QJKXBMWVZ"),
}
CODES = {";": "Semicolon", ",": "Comma", ".": "Period", "/": "Slash"}


def state(tab):
    """All that an order or a pause changes."""
    return tab.run("[document.querySelector('main').className, document.querySelector('.cards').innerHTML]")


def afresh(tab, key, code, modifier=""):
    """Presses one key at 20 s of the Grand Final, and returns whether it did anything."""
    tab.start("Grand Final", 20)
    before = state(tab)
    tab.press(key, code, modifier)
    return state(tab) != before


def warmed(tab):
    """Those in the hammer whose peak is at 26 s, as it is after a warm-up at 20 s."""
    return tab.texts(".at-hammer .entrant:has(.peak[x='260']) .name")


def chosen(tab):
    return tab.texts(".is-chosen .name")


def is_paused(tab):
    return tab.texts(".briefing h2") == ["Paused"]


def russian_keys_go_by_their_places(tab):
    assert afresh(tab, "й", "KeyQ") and warmed(tab) == ["Holm"] and chosen(tab) == []
    assert afresh(tab, "ф", "KeyA") and chosen(tab) == ["Holm"] and warmed(tab) == []
    assert afresh(tab, "з", "KeyP") and is_paused(tab)
    tab.press("з", "KeyP", "ctrl")
    assert is_paused(tab)
    tab.press("з", "KeyP")
    assert not is_paused(tab)
    for key, code in [("й", "KeyQ"), ("ф", "KeyA"), ("з", "KeyP")]:
        assert not afresh(tab, key, code, "ctrl")


def french_numbers_need_no_shift(tab):
    for key, modifier in [("&", ""), ("1", "shift")]:
        assert afresh(tab, key, "Digit1", modifier)
        assert tab.texts(".at-hammer .call strong") == ["Banda is throwing"]
    assert afresh(tab, "a", "KeyQ") and chosen(tab) == ["Holm"] and warmed(tab) == []
    assert not afresh(tab, "!", "Digit1", "shift")


def code_of(place):
    return CODES.get(place) or ("Digit" if place.isdigit() else "Key") + place.upper()


def counts_as(typed, place, modifier):
    """The US key that does the same when it's pressed by itself, or None if this does nothing."""
    if typed in string.digits and modifier in ["", "shift"]:
        return typed
    if modifier:
        return None
    return typed if typed in string.ascii_letters else place


def every_key_does_what_its_us_key_does(tab):
    """Plays a meet with all of a layout's keys in a random order, and again with their US keys."""
    for name, (plain, shifted) in LAYOUTS.items():
        presses = [
            (typed, place, modifier)
            for modifier in ["", "shift", "ctrl", "alt", "meta"]
            for typed, place in zip(shifted if modifier == "shift" else plain, PLACES, strict=True)
        ]
        random.Random(name).shuffle(presses)

        # A key that pauses is pressed again, to resume.
        presses = [press for press in presses for _ in range(2 if counts_as(*press) == "p" else 1)]
        tab.start("Grand Final", 20)
        states = []
        for typed, place, modifier in presses:
            tab.press(typed.replace("•", "Dead"), code_of(place), modifier)
            states.append(state(tab))

        tab.start("Grand Final", 20)
        for press, seen in zip(presses, states):
            if key := counts_as(*press):
                tab.press(key, code_of(key))
            assert state(tab) == seen, f"on a {name} keyboard, {press} should count as {key}"


with open_tab() as tab:
    every_key_does_what_its_us_key_does(tab)
    russian_keys_go_by_their_places(tab)
    french_numbers_need_no_shift(tab)
