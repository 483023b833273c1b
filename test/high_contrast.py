#!/usr/bin/env python3
"""What the page shows has to be plain to see with forced colors on, dark or light.

A page test can't force colors, so this reads Chromium's pictures of the built site.
"""
from chromium import check_site

HELPERS = """
let picture
const load = async base64 => {
  const image = await createImageBitmap(new Blob([Uint8Array.from(atob(base64), c => c.charCodeAt(0))]))
  picture = new OffscreenCanvas(image.width, image.height).getContext("2d")
  picture.drawImage(image, 0, 0)
}

const colorsIn = ({ x, y, width, height }) => {
  const { data } = picture.getImageData(...[x, y, Math.max(width, 1), Math.max(height, 1)].map(Math.round))
  return Array.from({ length: data.length / 4 }, (_, i) => [...data.slice(4 * i, 4 * i + 3)])
}

const commonest = colors => [...Map.groupBy(colors, String).values()].sort((a, b) => b.length - a.length)[0][0]

// This is WCAG's ratio, which should be 4.5 for words and 3 for a shape.
const contrast = (...pair) => {
  const linear = value => value <= 10 ? value / 3294.6 : ((value / 255 + 0.055) / 1.055) ** 2.4
  const light = pair.map(([r, g, b]) => 0.2126 * linear(r) + 0.7152 * linear(g) + 0.0722 * linear(b) + 0.05)
  return Math.max(...light) / Math.min(...light)
}

const contrastIn = box => {
  const colors = colorsIn(box), ground = commonest(colors)
  return Math.max(...colors.map(color => contrast(color, ground)))
}

const boxOf = selector => all(selector).at(-1).getBoundingClientRect()
const shade = selector => commonest(colorsIn(boxOf(selector)))
const paper = () => colorsIn({ x: 1, y: 1, width: 1, height: 1 })[0]

// How much of the meter stands out from the page, in tens of percent, along its top, middle and bottom.
const meter = () => {
  const { x, y, width, height } = boxOf("progress")
  return [y + 2, y + height / 2, y + height - 3].map(y => {
    const row = colorsIn({ x: x + 1, y, width: width - 2, height: 1 })
    return 10 * Math.round(10 * row.filter(color => contrast(color, paper()) >= 3).length / row.length)
  })
}

// Everything in the window that's in front of any backdrop, apart from controls that are disabled.
const inView = () => [...(all("dialog[open]").at(-1) ?? find(".page")).querySelectorAll("*")].filter(element => {
  const { width, height, top, right, bottom } = element.getBoundingClientRect()
  return width > 1 && height > 1 && top >= 0 && right <= innerWidth && bottom <= innerHeight
    && element.checkVisibility({ opacityProperty: true }) && !element.closest(":disabled, [aria-disabled=true]")
})

const nameOf = element => `${element.closest("[class]").classList[0]} ${element.localName}`

const faintWordsAndIcons = () => inView().flatMap(element => {
  if (element.localName == "svg") return contrastIn(element.getBoundingClientRect()) < 3 ? [nameOf(element)] : []
  return [...element.childNodes].filter(node => {
    if (node.nodeType != Node.TEXT_NODE || !node.data.trim()) return false
    const range = new Range()
    range.selectNode(node)
    return contrastIn(range.getBoundingClientRect()) < 4.5
  }).map(node => node.data)
})

// An empty element is only there to be looked at, so hiding it has to make a plain difference.
let hidden, shown
const shapes = () => inView().filter(element => element.matches(":is(div, span, progress):empty"))
const differs = (before, after) => before.some((color, i) => contrast(color, after[i]) >= 3)

// A button that's held, pressed, current or chosen has to stand out from the page.
const buttonsOn = () => inView().filter(element =>
  element.matches("button:is(.held, [aria-pressed=true], [aria-current=true], [aria-selected=true])"))
const unmarkedButtons = () => buttonsOn()
  .filter(button => contrast(commonest(colorsIn(button.getBoundingClientRect())), paper()) < 3)
  .map(button => button.ariaLabel ?? button.textContent)

const settle = async () => {
  do await new Promise(resolve => setTimeout(resolve, 100))
  while (document.getAnimations().some(fade => fade.playState == "running"))
}

// Runs into the teacher's glance in Form I, and waits with the meter half full until `carryOn`.
let carryOn
const runIntoGlance = () => new Promise(waiting => {
  const print = play("Form I", [["ArrowRight", 3, 9]], seconds => seconds == 4.7 && new Promise(go => {
    carryOn = () => { go(); return print }
    waiting()
  }))
})
"""


def look(browser, steps=""):
    browser.run(f"{steps}; await settle()")
    browser.run(f"await load({browser.call('Page.captureScreenshot')['data']!r})")


def hidden_things(browser):
    """Goes over all that's in the window, whatever it is."""
    # The pointer goes on each button that's on, which may have other colors then, and lastly on none.
    corners = browser.run("buttonsOn().map(button => button.getBoundingClientRect().toJSON())")
    for corner in corners + [{"x": 0, "y": 0}]:
        browser.call("Input.dispatchMouseEvent", type="mouseMoved", x=corner["x"] + 5, y=corner["y"] + 5)
        look(browser)
        for name in browser.run("faintWordsAndIcons()"):
            yield f"{name!r} is too faint"
        for name in browser.run("unmarkedButtons()"):
            yield f"{name!r} doesn't look as if it's on"

    shapes = browser.run("""hidden = shapes(); hidden.map(nameOf)""")
    browser.run("shown = hidden.map(shape => colorsIn(shape.getBoundingClientRect()))")
    for i, name in enumerate(shapes):
        look(browser, f"""hidden[{i}].style.opacity = 0""")
        if not browser.run(f"differs(shown[{i}], colorsIn(hidden[{i}].getBoundingClientRect()))"):
            yield f"the {name} can't be seen"
        browser.run(f"""hidden[{i}].style.opacity = null""")


def check(browser, is_forced):
    def sweep():
        return hidden_things(browser) if is_forced else []

    look(browser, """await press("Infants")""")
    yield from sweep()

    look(browser, "await runIntoGlance()")
    if (filled := browser.run("meter()")) != [50] * 3:
        yield f"during the photograph, the meter's rows are {filled} percent full"
    yield from sweep()

    look(browser, "await carryOn()")
    if browser.run("""contrastIn(boxOf(".gauge"))""") < 3:
        yield "Asha's gauge can't be seen"
    yield from sweep()

    look(browser, """await press("Watch it back"); await press("Half speed")
      all(".moments button").find(moment => moment.textContent.includes("Caught")).click()""")
    if (filled := browser.run("meter()")) != [100] * 3:
        yield f"at the catch, the meter's rows are {filled} percent full"
    if browser.run("""contrastIn(boxOf("[aria-current=true] span"))""") < 4.5:
        yield "the current moment can't be read"
    if browser.run("""contrastIn(boxOf("[aria-label=Sound] svg"))""") < 3:
        yield "the Sound button can't be seen"
    if is_forced:
        if browser.run("""contrast(shade("[aria-current=true]"), shade(".moments button"))""") < 3:
            yield "the current moment doesn't look current"
    elif (color := browser.run("""shade("progress")"""))[0] < 2 * max(color[1:]):
        yield f"the meter is {color}, which isn't red"
    yield from sweep()

    browser.run("""await press("Close"); await until(() => !find(".replay"))""")


def failures(browser):
    browser.call("Emulation.setDeviceMetricsOverride", width=1000, height=700, deviceScaleFactor=1, mobile=False)
    for colors, forced, scheme in [("dark", "active", "dark"), ("light", "active", "light"), ("ordinary", "none", "light")]:
        browser.call("Emulation.setEmulatedMedia", features=[
            {"name": "forced-colors", "value": forced}, {"name": "prefers-color-scheme", "value": scheme}])
        for failure in dict.fromkeys(check(browser, is_forced=forced == "active")):
            yield f"in {colors} colors: {failure}"


check_site(HELPERS, failures)
