#!/usr/bin/env python3
"""In all 54 windows, each badge keeps to its own patch, at the sizes that the styles give it.

The design's tests measure from the middle of the lead. This goes by how wide it's painted.
"""
import sys

sys.dont_write_bytecode = True
import chromium

# Walks round the outer edge of each badge on one sheet, and lists what's wrong with it.
FIND_FAULTS = """sheet => [...document.querySelectorAll(`${sheet} .clue .disc`)].map((disc, i) => {
  const radius = disc.r.baseVal.value + parseFloat(getComputedStyle(disc).strokeWidth) / 2
  const edge = Array.from({length: 48}, (_, step) => step * Math.PI / 24)
    .map(angle => new DOMPoint(radius * Math.cos(angle), radius * Math.sin(angle)))
  const edgeIn = shape => {
    const move = shape.getCTM().inverse().multiply(disc.getCTM())
    return edge.map(point => point.matrixTransform(move))
  }
  const find = selector => [...document.querySelectorAll(selector)]
  const touches = shape => edgeIn(shape).some(point => shape.isPointInStroke(point))
  const patch = find(".patch")[i]

  return Object.entries({
    "leaves its patch": !edgeIn(patch).every(point => patch.isPointInFill(point)),
    "touches the lead": find(`${sheet} .lead`).some(touches),
    "touches the rim": find(`${sheet} .rim`).some(touches),
    "crowds a pane's symbol": find(`${sheet} .label`)
      .some(label => edgeIn(label).some(point => Math.hypot(point.x, point.y) < 19)),
  }).filter(([_, isSo]) => isSo).map(([fault]) => fault)
})"""


def faults_in(tab, slug):
    tab.open_window(slug)
    for arrangement, sheets in [("Together", [".front"]), ("Apart", [".front", ".back"])]:
        tab.click(arrangement)
        tab.settle()
        for sheet in sheets:
            badges = tab.run(FIND_FAULTS, sheet)
            if not badges:
                yield f"{slug}, {arrangement}: {sheet} has no badges"
            for index, faults in enumerate(badges):
                for fault in faults:
                    yield f"{slug}, {arrangement}: badge {chr(65 + index)} on {sheet} {fault}"


with chromium.open_tab() as tab:
    tab.resize(400, 300, 1)  # Nothing here depends on the size, and a small page is quick to draw.
    slugs = [f"{frame}-{n}" for frame in ["chapel", "lancet", "rose"] for n in range(1, 19)]
    faults = [fault for slug in slugs for fault in faults_in(tab, slug)]

sys.exit("\n".join(faults) or 0)
