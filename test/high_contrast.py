#!/usr/bin/env python3
"""Checks the page in forced colors, as Windows' light and dark contrast themes set them."""
import sys

sys.dont_write_bytecode = True
from support import chromium, screens

faults = []


def check(is_true, fault):
    if not is_true:
        faults.append(fault)


def marked(tab, selector):
    """Returns the words of the matches that don't look like most of them."""
    looks = tab.run(f'[...document.querySelectorAll("{selector}")].map(lookOf)')
    usual = max(looks, key=looks.count)
    return [text for text, look in zip(tab.texts(selector), looks) if look != usual]


def check_the_shop(tab, theme):
    screens.show(tab, "a new Monday")
    tab.press("s")
    tab.point_at(".name", "SEEDS")
    faint = tab.run(f'faintText("{tab.picture()}")')
    check(not faint, f"{theme}: {faint} can't be read after typing s")
    lit = [text[:5] for text in marked(tab, "[role=option]") + marked(tab, ".offer")]
    check(lit == ["SEEDS"], f"{theme}: {lit} is highlighted, and not just SEEDS")
    check([text[:3] for text in marked(tab, ".day")] == ["Mon"], f"{theme}: Monday doesn't stand out")
    tab.press("Enter")
    check(tab.texts(".scene .sign")[2] == "SEEDS", f"{theme}: Enter didn't hang SEEDS")

    tab.click("button", "Undo")
    tab.click(".entry", "Mrs Dimmock")
    tiles = tab.run('[...document.querySelectorAll(".entry[data-resident=okoro] .tile")].map(lookOf)')
    plain = tab.run('lookOf(document.querySelector(".entry[data-resident=dimmock] .tile"))')
    check([look != plain for look in tiles] == [False, True, True, True, True], f"{theme}: EDGE isn't marked")

    screens.show(tab, "a hint")
    lit = [text[:5] for text in marked(tab, "[role=option]") + marked(tab, ".offer")]
    check(lit == ["SEEDS"], f"{theme}: {lit} is marked, and not just the hinted SEEDS")


with chromium.open_tab() as tab:
    screens.prepare(tab)
    tab.resize(1280, 1100, pixel_ratio=2)
    for theme in ["light", "dark"]:
        tab.set_contrast_theme(theme)
        check_the_shop(tab, theme)

sys.exit("\n".join(faults) or None)
