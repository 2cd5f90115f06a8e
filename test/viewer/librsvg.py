"""Draws documents with librsvg. Importing this skips the script where that isn't installed."""

import ctypes as c
import ctypes.util
import os
import sys
import xml.etree.ElementTree as xml


def load(name):
    path = ctypes.util.find_library(name)
    if path is None:
        with open(os.environ["SKIP_FILE"], "w") as reason:
            reason.write(f"lib{name} isn't installed")
        sys.exit(0)
    return c.CDLL(path)


rsvg, cairo, gobject = load("rsvg-2"), load("cairo"), load("gobject-2.0")


def call(function, *arguments):
    function.restype = c.c_void_p
    return c.c_void_p(function(*arguments))


def view_box(document):
    return xml.fromstring(document).get("viewBox")


def draw(document, width, height):
    """Returns the red, green, blue and alpha of each pixel, row by row, as four strings of bytes, or
    None if librsvg refuses the document. The colors are multiplied by the alpha."""
    text = document.encode()
    handle = call(rsvg.rsvg_handle_new_from_data, text, c.c_size_t(len(text)), None)
    if not handle:
        return None
    surface = call(cairo.cairo_image_surface_create, 0, width, height)
    context = call(cairo.cairo_create, surface)
    viewport = (c.c_double * 4)(0, 0, width, height)
    is_drawn = rsvg.rsvg_handle_render_document(handle, context, viewport, None)
    cairo.cairo_surface_flush(surface)
    pixels = c.string_at(call(cairo.cairo_image_surface_get_data, surface), 4 * width * height)
    cairo.cairo_destroy(context)
    cairo.cairo_surface_destroy(surface)
    gobject.g_object_unref(handle)
    order = (2, 1, 0, 3) if sys.byteorder == "little" else (1, 2, 3, 0)
    return [pixels[at::4] for at in order] if is_drawn else None
