#!/usr/bin/env python3
"""What the page writes on its canvases, and the tunes that it plays, have to agree with the register.

A page test can't read the words on a canvas, or listen, so this plays the built site in Chromium.
"""
import json

from chromium import check_site

HELPERS = """
// The words on the canvas that was last made into a picture, and each tag and tune in turn.
let mount, announced = []
const written = new WeakMap()
const fillText = CanvasRenderingContext2D.prototype.fillText
CanvasRenderingContext2D.prototype.fillText = function (words, ...place) {
  if (!written.has(this.canvas)) written.set(this.canvas, new Set())
  written.get(this.canvas).add(words.replace(/ +/g, " "))
  if (/^[✓✗★]/.test(words) && !announced.includes(words)) announced.push(words)
  return fillText.call(this, words, ...place)
}
const toBlob = HTMLCanvasElement.prototype.toBlob
HTMLCanvasElement.prototype.toBlob = function (...options) {
  mount = [...written.get(this)]
  return toBlob.apply(this, options)
}

// A tone's pitch slides from one value to another, and a tune is known by its last tone.
const TUNES = { "1175-1175": "chime", "260-130": "absent tone", "1047-1047": "fanfare" }
const setValueAtTime = AudioParam.prototype.setValueAtTime
AudioParam.prototype.setValueAtTime = function (value, time) {
  this.from = value
  return setValueAtTime.call(this, value, time)
}
const rampTo = AudioParam.prototype.exponentialRampToValueAtTime
AudioParam.prototype.exponentialRampToValueAtTime = function (value, time) {
  this.to = value
  return rampTo.call(this, value, time)
}
const start = OscillatorNode.prototype.start
OscillatorNode.prototype.start = function (time) {
  const tune = TUNES[`${this.frequency.from}-${this.frequency.to}`]
  if (tune) announced.push(tune)
  return start.call(this, time)
}

const attempt = async (title, holds) => {
  announced = []
  await play(title, holds)
  return { register: texts(".register h3"), mount, stage: announced }
}
"""

RIGHT = "ArrowRight"
CLASSES = {
    "Infants": (1926, "Pockett", ["Alfie", "Archie"]),
    "Form I": (1927, "Mistry", ["Asha", "Anika"]),
    "Form II": (1928, "Okafor", ["Tobi", "Femi"]),
    "Form III": (1929, "Bunting", ["Dot", "Dora", "Daisy"]),
    "Form IV": (1930, "Chan", ["Wen", "Wei", "Win"]),
    "Form V": (1931, "Quill", ["Ivy", "Iris", "Ida"]),
    "Whole School": (1932, "Pockett", ["Alfie", "Archie", "Albert"]),
}

# Each has a class, the keys that are held and between which seconds, and what the stage should say.
ATTEMPTS = [
    ("Infants", [], ["✓ Alfie", "✗ Archie"]),
    ("Infants", [(RIGHT, 3.6, 6.5)], ["✓ Alfie", "✓ Archie"]),
    ("Infants", [(RIGHT, 3.6, 5)], ["✓ Alfie", "★ Who?", "✗ Archie"]),
    # A face is too wide in each of these, first in the spare gap and then in Alfie's place.
    ("Infants", [(RIGHT, 3.6, 5), (RIGHT, 7, 8.5)], ["✓ Alfie", "✓ Archie"]),
    ("Infants", [(RIGHT, 3.2, 6.1)], ["✗ Alfie", "✓ Archie"]),
    ("Form I", [], ["✓ Asha", "✗ Anika"]),
    ("Form II", [], ["✓ Tobi", "✗ Femi"]),
    ("Form III", [], ["✓ Dot", "✗ Dora", "✗ Daisy"]),
    ("Form IV", [(RIGHT, 4.8, 9.4)], ["✓ Wen", "✓ Wei", "✗ Win"]),
    ("Form V", [], ["✓ Ivy", "✗ Iris", "✗ Ida"]),
    ("Whole School", [], ["✓ Alfie", "✗ Archie", "✗ Albert"]),
]


def expected(number, title, tags):
    year, family, names = CLASSES[title]
    present = [name for name in names if "✓ " + name in tags]
    # Each tag comes with its tune, and a full register ends with a fanfare.
    stage = [part for tag in tags for part in ["absent tone" if tag[0] == "✗" else "chime", tag]]
    return {
        "register": [name + (" Present" if name in present else " Absent") for name in names],
        "mount": [f"{name} {family}" + ("" if name in present else " (absent)") for name in names]
        + [f"St Osyth's · {title} · {year}", f"No. {number}"],
        "stage": stage + (["fanfare"] if present == names else []),
    }


def failures(browser):
    for number, (title, holds, tags) in enumerate(ATTEMPTS, 1):
        seen = browser.run(f"await attempt({title!r}, {json.dumps(holds)})")
        for part, truth in expected(number, title, tags).items():
            if seen[part] != truth:
                yield f"attempt {number}: the {part} has {seen[part]}, and not {truth}"


check_site(HELPERS, failures)
