#!/usr/bin/env python3
"""What the page says on its canvases has to agree with the register.

A page test can't read the words on a canvas, so this plays the built site in Chromium.
"""
import json

from chromium import check_site

HELPERS = """
// The words on the canvas that was last made into a picture.
let mount
const written = new WeakMap()
const fillText = CanvasRenderingContext2D.prototype.fillText
CanvasRenderingContext2D.prototype.fillText = function (words, ...place) {
  if (!written.has(this.canvas)) written.set(this.canvas, new Set())
  written.get(this.canvas).add(words.replace(/ +/g, " "))
  return fillText.call(this, words, ...place)
}
const toBlob = HTMLCanvasElement.prototype.toBlob
HTMLCanvasElement.prototype.toBlob = function (...options) {
  mount = [...written.get(this)]
  return toBlob.apply(this, options)
}

const attempt = async (title, holds) => {
  await play(title, holds)
  return { register: texts(".register h3"), mount }
}
"""

RIGHT = "ArrowRight"
CLASSES = {
    "Infants": (1926, "Pockett", ["Alfie", "Archie"]),
    "Form I": (1927, "Mistry", ["Asha", "Anika"]),
    "Form II": (1928, "Okafor", ["Tobi", "Femi"]),
    "Form III": (1929, "Bunting", ["Dot", "Dora", "Daisy"]),
    "Form IV": (1930, "Chan", ["Wen", "Wei", "Win"]),
    "Form V": (1931, "Quill", ["Ivy", "Iris", "Ida"]),
    "Whole School": (1932, "Pockett", ["Alfie", "Archie", "Albert"]),
}

# Each has a class, the keys that are held and between which seconds, and who is then present.
ATTEMPTS = [
    ("Infants", [], ["Alfie"]),
    ("Infants", [(RIGHT, 3.6, 6.5)], ["Alfie", "Archie"]),
    # Alfie's face is there, but it's too wide.
    ("Infants", [(RIGHT, 3.2, 6.1)], ["Archie"]),
    ("Form I", [], ["Asha"]),
    ("Form II", [], ["Tobi"]),
    ("Form III", [], ["Dot"]),
    ("Form IV", [(RIGHT, 4.8, 9.4)], ["Wen", "Wei"]),
    ("Form V", [], ["Ivy"]),
    ("Whole School", [], ["Alfie"]),
]


def expected(number, title, present):
    year, family, names = CLASSES[title]
    return {
        "register": [name + (" Present" if name in present else " Absent") for name in names],
        "mount": [f"{name} {family}" + ("" if name in present else " (absent)") for name in names]
        + [f"St Osyth's · {title} · {year}", f"No. {number}"],
    }


def failures(browser):
    for number, (title, holds, present) in enumerate(ATTEMPTS, 1):
        seen = browser.run(f"await attempt({title!r}, {json.dumps(holds)})")
        for part, truth in expected(number, title, present).items():
            if seen[part] != truth:
                yield f"attempt {number}: the {part} has {seen[part]}, and not {truth}"


check_site(HELPERS, failures)
