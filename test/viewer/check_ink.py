"""Draws each "snug SVG", "roomy SVG", "speck SVG" or "far SVG" line of its input with librsvg, in a
wider view than the document's own. No ink may be outside the document's frame, and in a snug one it
has to reach all four sides. Only a roomy one may be blank."""

import ctypes as c
import ctypes.util
import os
import sys
import xml.etree.ElementTree as xml

SIZE = 800  # The pixels along the frame's longer side.
BORDER = 100
SPILL = 1  # Antialiasing can touch one pixel beyond an edge.
GAP = 12  # The frame is rounded by up to 1%, and a sharp tip fades out before its end.


def load(name):
    path = ctypes.util.find_library(name)
    if path is None:
        with open(os.environ["SKIP_FILE"], "w") as reason:
            reason.write(f"lib{name} isn't installed")
        sys.exit(0)
    return c.CDLL(path)


rsvg, cairo, gobject = load("rsvg-2"), load("cairo"), load("gobject-2.0")


def call(function, *arguments):
    function.restype = c.c_void_p
    return c.c_void_p(function(*arguments))


def alpha_rows(document, width, height):
    handle = call(rsvg.rsvg_handle_new_from_data, document, c.c_size_t(len(document)), None)
    assert handle, "librsvg can't read it"
    surface = call(cairo.cairo_image_surface_create, 0, width, height)
    context = call(cairo.cairo_create, surface)
    viewport = (c.c_double * 4)(0, 0, width, height)
    assert rsvg.rsvg_handle_render_document(handle, context, viewport, None), "it can't be drawn"
    cairo.cairo_surface_flush(surface)
    pixels = c.string_at(call(cairo.cairo_image_surface_get_data, surface), 4 * width * height)
    cairo.cairo_destroy(context)
    cairo.cairo_surface_destroy(surface)
    gobject.g_object_unref(handle)
    alpha = pixels[3 if sys.byteorder == "little" else 0 :: 4]
    return [alpha[row * width : (row + 1) * width] for row in range(height)]


def gaps(document):
    """Returns the pixels between the ink and each side of the frame, or None if there's no ink."""
    view = xml.fromstring(document).get("viewBox")
    _, _, width, height = map(float, view.split())
    scale = SIZE / max(width, height)
    side = SIZE + 2 * BORDER

    # The view box is kept as it's written, so that librsvg rounds it as it would for a user.
    place = f'x="{BORDER}" y="{BORDER}" width="{width * scale}" height="{height * scale}"'
    framed = f'<svg {place} viewBox="{view}" overflow="visible">' + document.split(">", 1)[1]
    wider = f'<svg xmlns="http://www.w3.org/2000/svg" viewBox="0 0 {side} {side}">{framed}</svg>'
    inked = [(at, row) for at, row in enumerate(alpha_rows(wider.encode(), side, side)) if row.strip(b"\0")]
    if not inked:
        return None
    left = min(side - len(row.lstrip(b"\0")) for _, row in inked)
    right = max(len(row.rstrip(b"\0")) for _, row in inked)
    top, bottom = inked[0][0], inked[-1][0] + 1
    return left - BORDER, top - BORDER, BORDER + width * scale - right, BORDER + height * scale - bottom


def main():
    lines = sys.stdin.read().splitlines()
    wrong = blank = 0
    for line in lines:
        kind, document = line.split(" ", 1)
        found = gaps(document)
        if found is None and kind == "roomy":
            blank += 1  # A clip can hide everything.
        elif found is None or min(found) < -SPILL or (kind == "snug" and max(found) > GAP):
            wrong += 1
            print(f"the gaps are {found} in {line}")
    print(f"{len(lines)} drawings, {blank} blank, {wrong} wrong")
    return 1 if wrong or blank * 5 >= sum(line.startswith("roomy") for line in lines) else 0


sys.exit(main())
