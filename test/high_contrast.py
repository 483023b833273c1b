#!/usr/bin/env python3
"""What the page shows has to be plain to see with forced colors on, dark or light.

A page test can't force colors, so this reads Chromium's pictures of the built site.
"""
from chromium import check_site

HELPERS = """
let picture
const load = async base64 => {
  const image = await createImageBitmap(new Blob([Uint8Array.from(atob(base64), c => c.charCodeAt(0))]))
  picture = new OffscreenCanvas(image.width, image.height).getContext("2d")
  picture.drawImage(image, 0, 0)
}

const colorsIn = ({ x, y, width, height }) => {
  const { data } = picture.getImageData(...[x, y, Math.max(width, 1), Math.max(height, 1)].map(Math.round))
  return Array.from({ length: data.length / 4 }, (_, i) => [...data.slice(4 * i, 4 * i + 3)])
}

const commonest = colors => [...Map.groupBy(colors, String).values()].sort((a, b) => b.length - a.length)[0][0]

// This is WCAG's ratio, which should be 4.5 for words and 3 for a shape.
const contrast = (...pair) => {
  const linear = value => value <= 10 ? value / 3294.6 : ((value / 255 + 0.055) / 1.055) ** 2.4
  const light = pair.map(([r, g, b]) => 0.2126 * linear(r) + 0.7152 * linear(g) + 0.0722 * linear(b) + 0.05)
  return Math.max(...light) / Math.min(...light)
}

const contrastIn = box => {
  const colors = colorsIn(box), ground = commonest(colors)
  return Math.max(...colors.map(color => contrast(color, ground)))
}

const boxOf = selector => all(selector).at(-1).getBoundingClientRect()
const shade = selector => commonest(colorsIn(boxOf(selector)))
const paper = () => colorsIn({ x: 1, y: 1, width: 1, height: 1 })[0]

// How much of the meter stands out from the page, in tens of percent, along its top, middle and bottom.
const meter = () => {
  const { x, y, width, height } = boxOf("progress")
  return [y + 2, y + height / 2, y + height - 3].map(y => {
    const row = colorsIn({ x: x + 1, y, width: width - 2, height: 1 })
    return 10 * Math.round(10 * row.filter(color => contrast(color, paper()) >= 3).length / row.length)
  })
}

const settle = async () => {
  do await new Promise(resolve => setTimeout(resolve, 100))
  while (document.getAnimations().some(fade => fade.playState == "running"))
}

// Runs into the teacher's glance in Form I, and waits with the meter half full until `carryOn`.
let carryOn
const runIntoGlance = () => new Promise(waiting => {
  const print = play("Form I", [["ArrowRight", 3, 9]], seconds => seconds == 4.7 && new Promise(go => {
    carryOn = () => { go(); return print }
    waiting()
  }))
})
"""


def look(browser, steps=""):
    browser.run(f"{steps}; await settle()")
    browser.run(f"await load({browser.call('Page.captureScreenshot')['data']!r})")


def check(browser, is_forced):
    look(browser, "await runIntoGlance()")
    if (filled := browser.run("meter()")) != [50] * 3:
        yield f"during the photograph, the meter's rows are {filled} percent full"

    look(browser, "await carryOn()")
    if browser.run("""contrastIn(boxOf(".gauge"))""") < 3:
        yield "Asha's gauge can't be seen"

    look(browser, """await press("Watch it back"); await until(() => find(".moments"))
      all(".moments button").find(moment => moment.textContent.includes("Caught")).click()""")
    if (filled := browser.run("meter()")) != [100] * 3:
        yield f"at the catch, the meter's rows are {filled} percent full"
    if browser.run("""contrastIn(boxOf("[aria-current=true] span"))""") < 4.5:
        yield "the current moment can't be read"
    if browser.run("""contrastIn(boxOf("[aria-label=Sound] svg"))""") < 3:
        yield "the Sound button can't be seen"
    if is_forced:
        if browser.run("""contrast(shade("[aria-current=true]"), shade(".moments button"))""") < 3:
            yield "the current moment doesn't look current"
    elif (color := browser.run("""shade("progress")"""))[0] < 2 * max(color[1:]):
        yield f"the meter is {color}, which isn't red"

    browser.run("""await press("Close"); await until(() => !find(".replay"))""")


def failures(browser):
    browser.call("Emulation.setDeviceMetricsOverride", width=1000, height=700, deviceScaleFactor=1, mobile=False)
    for colors, forced, scheme in [("dark", "active", "dark"), ("light", "active", "light"), ("ordinary", "none", "light")]:
        browser.call("Emulation.setEmulatedMedia", features=[
            {"name": "forced-colors", "value": forced}, {"name": "prefers-color-scheme", "value": scheme}])
        for failure in check(browser, is_forced=forced == "active"):
            yield f"in {colors} colors: {failure}"


check_site(HELPERS, failures)
