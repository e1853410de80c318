#!/usr/bin/env python3
"""Checks the page in forced colors, as Windows' light and dark contrast themes set them."""
import collections
import itertools
import sys

sys.dont_write_bytecode = True
from support import chromium, screens

THEMES = ["light", "dark"]

# The things with these classes say in words all that their colors do.
TOLD_IN_WORDS = {"clash", "too-alike", "ghost"}

faults = []


def check(is_true, fault):
    if not is_true:
        faults.append(fault)


def marked(tab, selector):
    """Returns the words of the matches that don't look like most of them."""
    looks = tab.run(f'[...document.querySelectorAll("{selector}")].map(lookOf)')
    usual = max(looks, key=looks.count)
    return [text for text, look in zip(tab.texts(selector), looks) if look != usual]


def check_the_shop(tab, theme):
    screens.show(tab, "a new Monday")
    tab.press("s")
    tab.point_at(".name", "SEEDS")
    faint = tab.run(f'faintText("{tab.picture()}")')
    check(not faint, f"{theme}: {faint} can't be read after typing s")
    lit = [text[:5] for text in marked(tab, "[role=option]") + marked(tab, ".offer")]
    check(lit == ["SEEDS"], f"{theme}: {lit} is highlighted, and not just SEEDS")
    check([text[:3] for text in marked(tab, ".day")] == ["Mon"], f"{theme}: Monday doesn't stand out")
    tab.press("Enter")
    check(tab.texts(".scene .sign")[2] == "SEEDS", f"{theme}: Enter didn't hang SEEDS")

    tab.click("button", "Undo")
    tab.click(".entry", "Mrs Dimmock")
    tiles = tab.run('[...document.querySelectorAll(".entry[data-resident=okoro] .tile")].map(lookOf)')
    plain = tab.run('lookOf(document.querySelector(".entry[data-resident=dimmock] .tile"))')
    check([look != plain for look in tiles] == [False, True, True, True, True], f"{theme}: EDGE isn't marked")

    screens.show(tab, "a hint")
    lit = [text[:5] for text in marked(tab, "[role=option]") + marked(tab, ".offer")]
    check(lit == ["SEEDS"], f"{theme}: {lit} is marked, and not just the hinted SEEDS")


Thing = collections.namedtuple("Thing", "place main_class in_color forced")


def are_one_kind(a, b):
    """One that has no class may be the other's ordinary state."""
    classes = {a.main_class, b.main_class} - {""}
    return a.place == b.place and len(classes) <= 1 and not classes & TOLD_IN_WORDS


def looks(tab):
    tab.settle()
    if tab.texts(".name") and not tab.texts("dialog, [role=tooltip]"):
        tab.point_at(".name")
    return tab.run("looks()")


def check_every_screen(tab):
    """Two things of one kind have to look alike in high contrast just if they do in color."""
    things = {theme: {} for theme in THEMES}
    for screen in screens.SCREENS:
        tab.set_contrast_theme(None)
        screens.show(tab, screen)
        in_color = looks(tab)
        for theme in THEMES:
            tab.set_contrast_theme(theme)
            in_theme = looks(tab)
            faint = tab.run(f'faintText("{tab.picture()}")')
            check(not faint, f"{theme}: {faint} can't be read on {screen}")
            for (place, main_class, words, colored), (*_, forced) in zip(in_color, in_theme, strict=True):
                things[theme][Thing(place, main_class, colored, forced)] = words

    for theme in THEMES:
        for (a, a_words), (b, b_words) in itertools.combinations(things[theme].items(), 2):
            if are_one_kind(a, b) and (a.in_color == b.in_color) != (a.forced == b.forced):
                verb = "look alike" if a.forced == b.forced else "differ"
                faults.append(f"{theme}: in {a.place}, '{a_words}' and '{b_words}' {verb}")


with chromium.open_tab() as tab:
    screens.prepare(tab)
    tab.resize(1280, 1100, pixel_ratio=2)
    for theme in THEMES:
        tab.set_contrast_theme(theme)
        check_the_shop(tab, theme)
    check_every_screen(tab)

sys.exit("\n".join(faults) or None)
