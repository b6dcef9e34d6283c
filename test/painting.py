#!/usr/bin/env python3
"""Reads the window off the screen, pixel by pixel, as a player has to.

So this fails if a symbol, a color or the lead is hidden, covered or misdrawn, whatever the cause.
"""
import collections
import colorsys
import itertools
import math
import statistics
import sys

sys.dont_write_bytecode = True
import chromium

# The heart, the star, the moon and the ring, from -8 to 8 in steps of 2. "#" is ink and "." is
# ground. A space is within a unit of the edge, where a pixel could be either.
SKETCHES = """
  |.   .   .|   |.... ....|   |..  # ...|   |..     ..|
  | ### ### |   |... # ...|   |. ## ....|   |. ##### .|
  |#########|   |..  #  ..|   | ### ....|   | ##   ## |
  |#########|   |  #####  |   | ### ....|   | # ... # |
  | ####### |   |  #####  |   | #### ...|   |## ... ##|
  | ####### |   |.  ###  .|   | ####  ..|   | # ... # |
  |. ##### .|   |. ##### .|   | ######  |   | ##   ## |
  |.. ### ..|   |. #   # .|   |. ###### |   |. ##### .|
  |...   ...|   |.  ...  .|   |..  ##  .|   |..     ..|
"""
GLASSES = {"ruby": "dc2f45", "gold": "f5bb1d", "cobalt": "2f62dc", "pearl": "e6e6ee"}
BLENDS = {
    "ruby + ruby": "c4162f", "ruby + gold": "f4711c", "ruby + cobalt": "9340c8",
    "ruby + pearl": "f79ab8", "gold + gold": "f0b400", "gold + cobalt": "27a557",
    "gold + pearl": "f8ec96", "cobalt + cobalt": "1c44b4", "cobalt + pearl": "7cc4f6",
    "pearl + pearl": "f4f3f8",
}
UNGLAZED = {"empty": "4a5266"}
CANDLE = "ffe2a3"


def sketch_of(glass, mark):
    """The points of a glass's sketch that have this mark."""
    column = 1 + 2 * list(GLASSES).index(glass)
    rows = [line.split("|")[column] for line in SKETCHES.strip("\n").split("\n")]
    return [(2 * x - 8, 2 * y - 8) for y in range(9) for x in range(9) if rows[y][x] == mark]


def ring(radius):
    return [(radius * math.cos(step / 3), radius * math.sin(step / 3)) for step in range(19)]


def nearest(colors, palette):
    """The name in the palette that's closest to the middling one of these colors."""
    middle = [statistics.median(channel) for channel in zip(*colors)]
    return min(palette, key=lambda name: math.dist(middle, bytes.fromhex(palette[name])))


class Screen:
    """A picture of the tab as it is now. Points are given in some element's own coordinates."""

    def __init__(self, tab):
        self.tab = tab
        tab.take_picture()

    def colors(self, selector, points, shift=(0, 0)):
        return self.tab.run("""(selector, points, shift) => {
          const toScreen = new DOMMatrix().scale(devicePixelRatio).translate(...shift)
            .multiply(DOMMatrix.fromMatrix(document.querySelector(selector).getScreenCTM()))
          return points.map(point => {
            const spot = toScreen.transformPoint(new DOMPoint(...point))
            const [red, green, blue, alpha] = picture.getImageData(spot.x, spot.y, 1, 1).data
            if (alpha == 0) throw Error(`${selector} is off the screen`)
            return [red, green, blue]
          })
        }""", selector, points, shift)

    def glass_by_symbol(self, selector):
        """The glass whose symbol shows where this mark is, going by its shape alone."""
        # Chromium paints a drawing from a whole CSS pixel, up to half of one from where it says.
        for shift in itertools.product([0, 0.5, -0.5], repeat=2):
            for glass in GLASSES:
                ink, ground = (self.colors(selector, sketch_of(glass, it), shift) for it in "#.")
                if all(math.dist(one, other) > 80 for one in ink for other in ground):
                    return glass


faults = []


def expect(what, seen, meant):
    if seen != meant:
        faults.append(f"{what}: {seen} shows, and not {meant}")


Pane = collections.namedtuple("Pane", "number holds outline inside")


def panes_of(tab, sheet):
    """What each pane tells a screen reader that it holds, and points along and within its outline."""
    panes = tab.run("""sheet => [...document.querySelectorAll(`${sheet} .pane`)].map(pane => [
      pane.id.slice(5),
      pane.getAttribute("aria-label").split(", ")[1],
      Array.from({length: 24}, (_, i) => pane.getPointAtLength(pane.getTotalLength() * i / 24))
        .map(point => [point.x, point.y]),
      Array.from({length: 900}, (_, i) => [i % 30 * 18 - 261, Math.floor(i / 30) * 18 - 261])
        .filter(point => pane.isPointInFill(new DOMPoint(...point))),
    ])""", sheet)
    return [Pane(*pane) for pane in panes]


def recipes(tab):
    return tab.run("""() => [...document.querySelectorAll(".patches small")]
      .map(recipe => recipe.textContent)""")


def check_sheet(tab, where, sheet, is_apart):
    """Each pane has its lead and its symbol, and each patch has its two symbols."""
    tab.run("""sheet => document.querySelector(sheet).scrollIntoView()""", sheet)
    screen, panes = Screen(tab), panes_of(tab, sheet)
    for pane in panes:
        what, label = f"{where}, pane {pane.number}", f".label[data-pane='{pane.number}']"
        is_leaded = all(max(color) < 40 for color in screen.colors(sheet, pane.outline))
        expect(what, "lead" if is_leaded else "a gap", "lead")
        if pane.holds in GLASSES:
            expect(what, screen.glass_by_symbol(f"{label} .mark"), pane.holds)
        if is_apart:
            color = nearest(screen.colors(sheet, pane.inside), GLASSES | UNGLAZED)
            expect(what, color, pane.holds if pane.holds in GLASSES else "empty")
        if is_apart and pane.holds.startswith("maybe "):
            for index, glass in enumerate(pane.holds.removeprefix("maybe ").split(" or ")):
                note = f"{label} .note:nth-child({index + 1}) .mark"
                expect(what, screen.glass_by_symbol(note), glass)

    assert panes and recipes(tab), "there's nothing to look at"
    for index, recipe in enumerate(recipes(tab)):
        what, badge = f"{where}, patch {chr(65 + index)}", f"{sheet} .clue:nth-child({index + 1})"
        pair = [screen.glass_by_symbol(f"{badge} > .mark:{it}-of-type") for it in ["first", "last"]]
        expect(what, pair, recipe.split(" + "))
        if not is_apart:
            expect(what, nearest(screen.colors(badge, ring(27)), BLENDS), recipe)


def check_both_sheets(tab, where):
    tab.click("Together")
    for side in ["Front", "Back"]:
        tab.click(side)
        check_sheet(tab, f"{where}, {side.lower()} on top", f".{side.lower()}", is_apart=False)
    check_sheets_apart(tab, where)


def check_sheets_apart(tab, where):
    tab.click("Apart")
    tab.settle()
    for side in ["front", "back"]:
        check_sheet(tab, f"{where}, {side} apart", f".{side}", is_apart=True)


def is_lit_by(floor, blend):
    """The floor and the shafts wash a color out, so this goes by its hue."""
    hue, saturation, brightness = colorsys.rgb_to_hsv(*floor)
    blend_hue, blend_saturation, _ = colorsys.rgb_to_hsv(*blend)
    if blend_saturation < 0.1:
        return brightness > 150 and saturation < 0.1
    degrees_off = abs((360 * (hue - blend_hue) + 180) % 360 - 180)
    return brightness > 150 and saturation > 0.15 and degrees_off < 15


def check_floor(tab, where):
    """The middle of each large piece of light on the floor has the color of its blend."""
    tab.run("() => scrollTo(0, 0)")
    screen = Screen(tab)
    pieces = tab.run("""() => [...document.querySelectorAll(".sunlight path")].flatMap(piece => {
      const box = piece.getBBox(), x = box.x + box.width / 2, y = box.y + box.height / 2
      const isLarge = [[-9, -9], [9, -9], [-9, 9], [9, 9]]
        .every(([dx, dy]) => piece.isPointInFill(new DOMPoint(x + dx, y + dy)))
      return isLarge ? [[piece.getAttribute("fill").slice(1), x, y]] : []
    })""")
    if len(pieces) < 5:
        faults.append(f"{where}: the floor has only {len(pieces)} large pieces of light")
    for fill, x, y in pieces:
        [color] = screen.colors(".sunlight", [(x, y)])
        if not is_lit_by(color, bytes.fromhex(fill)):
            faults.append(f"{where}: the floor is {color} where it should be lit by #{fill}")


def empty_panes(tab):
    return [pane for pane in panes_of(tab, ".glazing") if pane.holds not in GLASSES]


def follow_hints(tab, panes_to_leave):
    for _ in range(3 * (len(empty_panes(tab)) - panes_to_leave)):
        tab.click("Hint")


def play(tab, slug, device):
    where = f"{slug} on a {device}"
    tab.open_window(slug)
    follow_hints(tab, panes_to_leave=4)
    tab.click("Notes")
    panes = empty_panes(tab)
    for glass in GLASSES:
        tab.click(glass.capitalize())
        for pane in panes:
            tab.click(f"#pane-{pane.number}")
    assert [pane.holds for pane in empty_panes(tab)] == [f"maybe {' or '.join(GLASSES)}"] * 4
    check_both_sheets(tab, where)

    follow_hints(tab, panes_to_leave=0)
    check_floor(tab, f"{where}, finished")
    check_sheets_apart(tab, f"{where}, finished")


def play_again_as_a_trial(tab, slug, device):
    """Takes all but one of the finished window's glasses as steps, whose symbols are smaller."""
    *steps, _ = panes_of(tab, ".glazing")
    tab.open_window(slug)
    tab.click("Trial")

    # This click counts as a key's, so a pane has the focus, and is outlined across the other sheet.
    tab.settle()
    tab.run("() => document.querySelector('.pane:focus').blur()")
    for pane in steps:
        tab.click(pane.holds.capitalize())
        tab.click(f"#pane-{pane.number}")
    assert tab.run("() => document.querySelectorAll('.step').length") == len(steps)
    check_both_sheets(tab, f"{slug} on a {device}, in a trial")


def check_hint(tab, device):
    """The first hint is about pane 8, whose outline has to show whichever sheet is on top."""
    tab.open_window("chapel-1")
    tab.click("Hint")
    outline = panes_of(tab, ".back")[0].outline
    for side in ["Back", "Front"]:
        tab.click(side)
        colors = Screen(tab).colors(".back", outline)
        lit = [color for color in colors if math.dist(color, bytes.fromhex(CANDLE)) < 40]
        seen = "an outline" if len(lit) > len(colors) / 3 else "no outline"
        expect(f"a hint on a {device}, {side.lower()} on top", seen, "an outline")


with chromium.open_tab() as tab:
    tab.resize(390, 800, 3)
    play(tab, "chapel-1", "phone")
    play_again_as_a_trial(tab, "chapel-1", "phone")
    check_hint(tab, "phone")
    tab.resize(1280, 800, 2)
    play(tab, "rose-1", "laptop")

    # A rose has more patches than fit. Their list scrolls, but the window has to stay in sight.
    expect("the page's height", tab.run("() => document.documentElement.scrollHeight"), 800)

sys.exit("\n".join(faults) or 0)
