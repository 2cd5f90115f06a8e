"""Draws documents with librsvg, and checks their pixels. Each line of the input has the name of one
of the checks below and its arguments, with tabs between them."""

import math
import re
import sys
import xml.etree.ElementTree as xml

from librsvg import draw, view_box

TOLERANCE = 8  # Out of 255.


def drawn(document, width, height):
    channels = draw(document, width, height)
    assert channels, f"librsvg refuses it at {width} by {height}"
    return channels


def has_color(point, color, document):
    """At its own size, the pixel at a point has this red, green, blue and alpha."""
    left, top, width, height = (round(float(number)) for number in view_box(document).split())
    x, y = map(int, point.split())
    found = [channel[(y - top) * width + x - left] for channel in drawn(document, width, height)]
    assert all(abs(a - int(b)) <= TOLERANCE for a, b in zip(found, color.split())), f"it's {found}"


def covers(document, model):
    """It inks the same pixels as the model does, whatever their colors."""
    assert drawn(document, 400, 400)[3] == drawn(model, 400, 400)[3], "other pixels are inked"


def looks_like(document, model):
    """It has the model's colors in the model's frame, apart from how edges are smoothed."""
    framed = model.split(">", 1)[0] + ">" + document.split(">", 1)[1]
    looks_like_at("120 120", framed, model)


def looks_like_at(size, document, model):
    """The same, with each in its own frame and viewed at this width and height."""
    width, height = map(int, size.split())
    for found, wanted in zip(drawn(document, width, height), drawn(model, width, height)):
        differing = sum(abs(a - b) > TOLERANCE for a, b in zip(found, wanted))
        assert differing <= 20, f"{differing} pixels differ"


def has_colors_of(document, model):
    """Wherever it's opaque, it has the color that the model has there."""
    framed = document.split(">", 1)[0] + ">" + model.split(">", 1)[1]
    found, wanted = drawn(document, 120, 120), drawn(framed, 120, 120)
    inked = [at for at, alpha in enumerate(found[3]) if alpha == 255]
    differing = sum(abs(a[at] - b[at]) > TOLERANCE for a, b in zip(found, wanted) for at in inked)
    assert len(inked) > 500 and differing <= 20, f"{differing} of {len(inked)} pixels differ"


def can_be_drawn(document):
    """librsvg doesn't refuse it, as an icon or on a page."""
    for side in (16, 37, 100, 600):
        drawn(document, side, side)


def has_view_box(wanted, document):
    assert view_box(document) == wanted, f"it's {view_box(document)}"


def own_size(document):
    return [math.ceil(float(side)) for side in view_box(document).split()[2:]]


def opens(document):
    """librsvg doesn't refuse it at its own size."""
    drawn(document, *own_size(document))


def opens_at_any_size(document):
    """librsvg doesn't refuse it in a view of its own shape, which it fills from corner to corner."""
    width, height = map(float, view_box(document).split()[2:])
    for side in (16, 37, 100, 130, 150, 300, 600):
        drawn(document, *(math.ceil(each * side / max(width, height)) for each in (width, height)))


def alphas(document, scale):
    """Returns each pixel's alpha, with this many pixels to a unit."""
    width, height = (round(float(side) * scale) for side in view_box(document).split()[2:])
    return drawn(document, width, height)[3]


def reds(document):
    """Returns the red of each pixel that's opaque at its own size, by its x and y, and then the
    middle of all the ink."""
    width, height = own_size(document)
    red, _, _, alpha = drawn(document, width, height)
    assert 255 in alpha, "it has no ink"
    inked = [(each.start(), divmod(each.start(), width)) for each in re.finditer(b"[^\0]", alpha)]
    weight = sum(alpha[at] for at, _ in inked)
    middle = [sum(alpha[at] * point[axis] for at, point in inked) / weight for axis in (1, 0)]
    return {(x, y): red[at] for at, (y, x) in inked if alpha[at] == 255}, middle


def fades_across(width, document):
    """Its ink is this wide, to within a pixel, and has less red the further right it is."""
    ink, _ = reds(document)
    left, right = min(ink)[0], max(ink)[0] + 1
    assert abs(right - left - int(width)) <= 1, f"it's {right - left} wide"
    for (x, _), red in ink.items():
        assert abs(red - 255 * (right - x - 0.5) / (right - left)) <= TOLERANCE, f"it's {red} at {x - left}"


def has_color_in_ink(width, column, color, document):
    """Its ink is this wide, wherever that is in its frame, and has this color so far from its left."""
    ink, _ = reds(document)
    (left, y), right = min(ink), max(ink)[0] + 1
    assert right - left == int(width), f"it's {right - left} wide"
    x0, y0 = (round(float(number)) for number in view_box(document).split()[:2])
    has_color(f"{x0 + left + int(column)} {y0 + y}", color, document)


def glows_from_its_middle(width, document):
    """Its ink is this wide, to within a hundredth, and is reddest within 5 pixels of its middle."""
    ink, middle = reds(document)
    assert abs(max(ink)[0] - min(ink)[0] - int(width)) <= int(width) / 100, "it's another size"
    off = math.dist(max(ink, key=ink.get), middle)
    assert off <= 5, f"it's {off} off center"


def has_shades_of(document, model):
    """Wherever its ink is in its frame, it has the model's reds, to within a pixel."""
    (found, here), (wanted, there) = reds(document), reds(model)
    right, down = (round(b - a) for a, b in zip(here, there))
    compared = differing = 0
    for (x, y), red in found.items():
        near = [wanted.get((x + right + a, y + down + b)) for a in (-1, 0, 1) for b in (-1, 0, 1)]
        if None not in near:
            compared += 1
            differing += abs(red - near[4]) > max(abs(each - near[4]) for each in near) + 3
    assert compared > 20 and not differing, f"{differing} of {compared} pixels differ"


def is_at_most(alpha, document):
    """Its most opaque pixel has this alpha, to within rounding."""
    most = max(alphas(document, 1))
    assert abs(most - int(alpha)) <= 1, f"it's {most}"


def has_as_much_ink(scale, document, model):
    """Wherever its ink is in its frame, there's as much as the model has."""
    found, wanted = (sum(alphas(each, int(scale))) for each in (document, model))
    assert abs(found - wanted) <= wanted / 50, f"it has {found}, and not {wanted}"


def all_differ(*documents):
    """At their own size, any two differ clearly in some pixel. They all have the same frame."""
    inks = [alphas(document, 1) for document in documents]
    for at, ink in enumerate(inks):
        for other in range(at):
            assert max(abs(a - b) for a, b in zip(ink, inks[other])) >= 64, f"{other} is like {at}"


def says(text, document):
    """An XML reader finds this text, which has | for a newline, and none that a viewer would draw."""
    root = xml.fromstring(document)
    found = [each.get("aria-label") for each in root.iter() if each.get("aria-label")]
    assert found == [text.replace("|", "\n")] and not "".join(root.itertext()).strip(), f"it's {found}"


def main():
    lines = sys.stdin.read().splitlines()
    wrong = 0
    for line in lines:
        name, *arguments = line.split("\t")
        try:
            globals()[name](*arguments)
        except AssertionError as error:
            wrong += 1
            print(f"{error} in {line}")
    print(f"{len(lines)} checks, {wrong} wrong")
    return 1 if wrong else 0


sys.exit(main())
