#!/usr/bin/env python3
"""In both high-contrast modes, the buttons can be read, and a picked one stands out.

This goes by the pixels, and by the contrasts that WCAG asks of text and of a control's state.
"""
import sys

sys.dont_write_bytecode = True
import chromium

READABLE, DISTINCT = 4.5, 3

# For each button that's wholly on the screen: its name, whether it's picked, the luminance of most
# of it, and the least and the greatest luminance in its words.
MEASURE = """selector => [...document.querySelectorAll(selector)].flatMap(button => {
  const linear = value => value <= 10 ? value / 3294.6 : ((value / 255 + 0.055) / 1.055) ** 2.4
  const luminances = box => {
    const area = [box.x, box.y, box.width, box.height].map(it => it * devicePixelRatio)
    const {data} = picture.getImageData(...area)
    return Float64Array.from({length: data.length / 4}, (_, i) => [0.2126, 0.7152, 0.0722]
      .reduce((sum, weight, channel) => sum + weight * linear(data[4 * i + channel]), 0)).sort()
  }
  if (button.getBoundingClientRect().bottom > innerHeight) return []
  const texts = document.createTreeWalker(button, NodeFilter.SHOW_TEXT), range = new Range()
  while (texts.nextNode()) if (texts.currentNode.data.trim()) range.selectNode(texts.currentNode)
  if (range.collapsed) return []
  const [all, words] = [button, range].map(it => luminances(it.getBoundingClientRect()))
  const isPicked = button.matches("[aria-pressed=true], [aria-selected=true], [aria-current]")
  return [[range.toString(), isPicked, all[all.length >> 1], words[0], words.at(-1)]]
})"""

# The names come from the page, so a switch that's added later is tried too.
SWITCHES = """() => [...document.querySelectorAll("[aria-pressed]")]
  .map(button => button.textContent.trim())"""


def point_at(tab, name):
    tab.settle()
    x, y = tab.run("""name => {
      const box = [...document.querySelectorAll("button")]
        .find(button => button.textContent.trim() == name).getBoundingClientRect()
      return [box.x + box.width / 2, box.y + box.height / 2]
    }""", name)
    tab.call("Input.dispatchMouseEvent", type="mouseMoved", x=x, y=y)


def contrast(one, other):
    return (max(one, other) + 0.05) / (min(one, other) + 0.05)


def faults_in(tab, selector):
    tab.take_picture()
    buttons = tab.run(MEASURE, selector)
    unpicked = [ground for _, is_picked, ground, _, _ in buttons if not is_picked]
    assert 0 < len(unpicked) < len(buttons), "there's nothing to compare"
    for name, is_picked, ground, darkest, lightest in buttons:
        if contrast(darkest, lightest) < READABLE:
            yield f"{name} can't be read"
        if is_picked and any(contrast(ground, other) < DISTINCT for other in unpicked):
            yield f"{name} doesn't look picked"


def faults_in_mode(tab, mode):
    features = {"forced-colors": "active", "prefers-color-scheme": mode}
    tab.call(
        "Emulation.setEmulatedMedia",
        features=[{"name": name, "value": value} for name, value in features.items()],
    )
    tab.open_window("chapel-1")
    for name in tab.run(SWITCHES):
        tab.click(name)
        point_at(tab, name)
        yield from faults_in(tab, "button:enabled")

    # A dead end offers Rule it out, which has colors of its own.
    for target in ["Trial", "Gold", "#pane-0"]:
        tab.click(target)
    point_at(tab, "Rule it out")
    yield from faults_in(tab, "button:enabled")
    tab.click("Drop it")

    # The gallery has other colors for a window that's finished.
    for hints in [0, 45]:
        for _ in range(hints):
            tab.click("Hint")
        tab.click("Chapel 1")
        for name in ["1", "2"]:
            point_at(tab, name)
            yield from faults_in(tab, "dialog button")
        tab.click("[aria-label=Close]")


with chromium.open_tab() as tab:
    tab.resize(900, 700, 2)
    faults = {f"{mode}: {it}" for mode in ["light", "dark"] for it in faults_in_mode(tab, mode)}

sys.exit("\n".join(sorted(faults)) or 0)
