"""How plainly a part of the page shows, measured in pictures of it, as WCAG's contrast ratio."""
import json

LUMINANCES = """async picture => {
  const bitmap = await createImageBitmap(new Blob([Uint8Array.from(atob(picture), c => c.charCodeAt())]))
  const pen = new OffscreenCanvas(bitmap.width, bitmap.height).getContext('2d')
  pen.drawImage(bitmap, 0, 0)
  const bytes = pen.getImageData(0, 0, bitmap.width, bitmap.height).data
  const linear = Float32Array.from({length: 256}, (_, byte) =>
    byte <= 10 ? byte / 255 / 12.92 : ((byte / 255 + 0.055) / 1.055) ** 2.4)
  return Float32Array.from({length: bytes.length / 4}, (_, i) =>
    0.05 + 0.2126 * linear[bytes[4 * i]] + 0.7152 * linear[bytes[4 * i + 1]] + 0.0722 * linear[bytes[4 * i + 2]])
}"""

SETTLE = "document.getAnimations().forEach(animation => animation.finish())"

# WCAG's least ratios for words and for marks.
LEGIBLE, VISIBLE = 4.5, 3


def set_theme(tab, theme):
    """Forces the colors of a "light" or a "dark" theme, or none."""
    tab.send("Emulation.setEmulatedMedia", features=[
        {"name": "forced-colors", "value": "active" if theme else "none"},
        {"name": "prefers-color-scheme", "value": theme or "light"},
        {"name": "prefers-reduced-motion", "value": "reduce"}])


def on_part(tab, selector, script):
    """Gives what a script returns, where `part` is the selector's first match."""
    return tab.run(f"(part => {{ {script} }})(document.querySelector({json.dumps(selector)}))")


def area_of(tab, selector, subject, margin):
    area = on_part(tab, selector, f"""part.scrollIntoView({{block: 'center', behavior: 'instant'}})
      const box = ({subject}).getBoundingClientRect()
      return {{x: scrollX + box.x - {margin}, y: scrollY + box.y - {margin}, scale: 1,
        width: Math.ceil(box.width) + 2 * {margin}, height: Math.ceil(box.height) + 2 * {margin}}}""")
    assert area, f"the page has no {selector}"
    return area


def picture_of(tab, area):
    tab.run(SETTLE)
    picture = tab.send("Page.captureScreenshot", clip=area, optimizeForSpeed=True)["data"]
    return f"({LUMINANCES})('{picture}')"


def of_words(tab, selector):
    """Between the lightest and the darkest pixels where the part's own first words are."""
    area = area_of(tab, selector, margin=0, subject="""(range => (range.selectNode(
      [...part.childNodes].find(node => node.nodeType == Node.TEXT_NODE && node.data.trim())), range))(new Range())""")
    return tab.run(f"{picture_of(tab, area)}.then(pixels => pixels.sort().at(-1) / pixels[0])")


def of_change(tab, selector, change, undo):
    """The most that any pixel in or beside the part differs after a change."""
    area = area_of(tab, selector, "part", margin=6)
    before = picture_of(tab, area)
    on_part(tab, selector, f"window.changed = part; {change}")
    after = picture_of(tab, area)
    tab.run(f"(part => {{ {undo} }})(window.changed)")
    return tab.run(f"""Promise.all([{before}, {after}]).then(([before, after]) =>
      before.reduce((most, was, i) => Math.max(most, was / after[i], after[i] / was), 1))""")


def of_mark(tab, selector):
    """Between the page with the part and without it. What's inside the part stays."""
    show = "part.style.visibility = '{}'; for (const child of part.children) child.style.visibility = '{}'"
    return of_change(tab, selector, show.format("hidden", "visible"), show.format("", ""))


def of_class(tab, selector, name):
    return of_change(tab, selector, f"part.classList.toggle('{name}')", f"part.classList.toggle('{name}')")


def of_pressing(tab, selector):
    """Between a button that's pressed, or is the current page, and the same one when it isn't."""
    return of_change(
        tab, selector,
        "part.was = [part.ariaPressed, part.ariaCurrent]; part.ariaPressed = part.ariaCurrent = null",
        "[part.ariaPressed, part.ariaCurrent] = part.was")


def of_pressing_under_the_pointer(tab, selector):
    area_of(tab, selector, "part", margin=0)
    x, y = on_part(tab, selector, "const box = part.getBoundingClientRect(); return [box.x + 8, box.y + 8]")
    tab.send("Input.dispatchMouseEvent", type="mouseMoved", x=x, y=y)
    tab.wait_for(f"document.querySelector({json.dumps(selector)}).matches(':hover')")
    ratio = of_pressing(tab, selector)
    tab.send("Input.dispatchMouseEvent", type="mouseMoved", x=0, y=0)
    return ratio


def of_focus(tab, selector):
    return of_change(tab, selector, "part.focus({focusVisible: true, preventScroll: true})", "part.blur()")
