#!/usr/bin/env python3
"""Kills the browser five seconds after a change, and looks for the work when it's started again.

Chromium writes local storage to the disk five seconds after the first change, and then about once
a minute. So a game has to go on past that first write to be at risk.
"""
import concurrent.futures
import sys
import time

sys.dont_write_bytecode = True
import chromium

SAFE_AGE = 5  # Seconds after which a change has to outlast the browser.
MOMENT = 3  # Seconds that the work may take to come back.


def held(tab):
    """What a screen reader hears of the panes that aren't empty."""
    return tab.run("""() => [...document.querySelectorAll(".pane")]
      .map(pane => pane.getAttribute("aria-label")).filter(name => !name.endsWith(", empty"))""")


def press(tab, *targets):
    for target in targets:
        tab.click(target)


def expect_back(tab, slug, work):
    tab.resume_window(slug)
    deadline = time.monotonic() + MOMENT
    while held(tab) != work:
        assert time.monotonic() < deadline, f"{slug} came back with {held(tab)}, and not {work}"
        time.sleep(0.05)


def color_a_rose_and_start_over(start_browser):
    with start_browser() as tab:
        tab.resume_window("rose-1")
        start = time.monotonic()
        for count in range(20):
            time.sleep(max(0, start + 2 * count - time.monotonic()))
            press(tab, "Hint", "Hint", "Hint")
        work = held(tab)
        assert len(work) == 20
        time.sleep(SAFE_AGE)

    with start_browser() as tab:
        expect_back(tab, "rose-1", work)
        press(tab, "Start over", "Clear the window")
        time.sleep(SAFE_AGE)

    with start_browser() as tab:
        expect_back(tab, "rose-1", [])
        time.sleep(MOMENT)
        assert held(tab) == [], "the cleared window got its glass back"


def kinds_of_change(pane):
    """Presses that end in each kind of change, where `pane` has the glass that's in hand."""
    note = [pane, "Notes", pane, "Notes"]
    step = [pane, "Trial", pane]
    return [
        [], [pane], ["Erase", pane], note, note + ["Erase", pane], ["Hint"] * 3,
        ["Undo"], ["Undo", "Redo"], ["Start over", "Clear the window"],
        step, step + [pane], step + ["Keep it"], step + ["Drop it"],
    ]


def end_a_window_on_each_kind_of_change(start_browser):
    work = {}
    with start_browser() as tab:
        tab.resume_window("chapel-1")
        press(tab, "Trial", "Gold", "#pane-0")
        time.sleep(SAFE_AGE + 1)
        press(tab, "Rule it out")
        work["chapel-1"] = held(tab)

        for index in range(len(kinds_of_change(""))):
            slug = f"{['chapel', 'lancet', 'rose'][index % 3]}-{index + 2}"
            tab.resume_window(slug)
            press(tab, "Hint", "Hint", "Hint")
            pane, glass = tab.run("""() => {
              const pane = document.querySelector(".pane:not([aria-label$=empty])")
              return [`#${pane.id}`, pane.getAttribute("aria-label").split(", ")[1]]
            }""")
            press(tab, glass.capitalize(), *kinds_of_change(pane)[index])
            work[slug] = held(tab)
        time.sleep(SAFE_AGE)

    with start_browser() as tab:
        for slug in work:
            expect_back(tab, slug, work[slug])


def play_on_from_an_earlier_version(start_browser):
    """The old save reaches the disk, but not the record that it has been carried over."""
    windows = {slug: {"placed": ["ruby"]} for slug in ["chapel-1", "chapel-2"]}
    with start_browser() as tab:
        tab.visit(f"{tab.site}/icon.svg")
        tab.run("""save => localStorage.setItem("two-layers-of-glass", JSON.stringify(save))""",
                {"windows": windows})
        time.sleep(SAFE_AGE + 1)
        expect_back(tab, "chapel-1", ["Front pane 1, ruby"])
        press(tab, "Start over", "Clear the window", "Pearl", "#pane-1")
        time.sleep(SAFE_AGE)

    with start_browser() as tab:
        expect_back(tab, "chapel-1", ["Front pane 2, pearl"])
        expect_back(tab, "chapel-2", ["Front pane 1, ruby"])
        expect_back(tab, "chapel-1", ["Front pane 2, pearl"])


def play(game):
    with chromium.serve_site() as site, chromium.new_profile() as profile:
        game(lambda: chromium.run_browser(site, profile))


# The games mostly wait, so each has a browser of its own.
games = [
    end_a_window_on_each_kind_of_change, play_on_from_an_earlier_version, color_a_rose_and_start_over
]
with concurrent.futures.ThreadPoolExecutor() as pool:
    list(pool.map(play, games))
