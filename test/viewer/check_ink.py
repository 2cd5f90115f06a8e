"""Draws each "snug SVG", "fitted SVG", "roomy SVG", "speck SVG" or "far SVG" line of its input with
librsvg, in a wider view than the document's own. No ink may be outside the document's frame. In a
snug one it has to reach all four sides, and in a fitted one two that are opposite. Only a roomy one
may be blank."""

import sys

from librsvg import draw, view_box

SIZE = 800  # The pixels along the frame's longer side.
BORDER = 100
SPILL = 1  # Antialiasing can touch one pixel beyond an edge.
GAP = 12  # The frame is rounded by up to 1%, and a sharp tip fades out before its end.


def alpha_rows(document, width, height):
    channels = draw(document, width, height)
    assert channels, "librsvg can't draw it"
    return [channels[3][row * width : (row + 1) * width] for row in range(height)]


def gaps(document):
    """Returns the pixels between the ink and each side of the frame, or None if there's no ink."""
    view = view_box(document)
    _, _, width, height = map(float, view.split())
    across, down = (SIZE * (length / max(width, height)) for length in (width, height))
    side = SIZE + 2 * BORDER

    # The view box is kept as it's written, so that librsvg rounds it as it would for a user.
    place = f'x="{BORDER}" y="{BORDER}" width="{across}" height="{down}"'
    framed = f'<svg {place} viewBox="{view}" overflow="visible">' + document.split(">", 1)[1]
    wider = f'<svg xmlns="http://www.w3.org/2000/svg" viewBox="0 0 {side} {side}">{framed}</svg>'
    inked = [(at, row) for at, row in enumerate(alpha_rows(wider, side, side)) if row.strip(b"\0")]
    if not inked:
        return None
    left = min(side - len(row.lstrip(b"\0")) for _, row in inked)
    right = max(len(row.rstrip(b"\0")) for _, row in inked)
    top, bottom = inked[0][0], inked[-1][0] + 1
    return left - BORDER, top - BORDER, BORDER + across - right, BORDER + down - bottom


def is_loose(kind, found):
    spare = max(found[0::2]), max(found[1::2])
    return (kind == "snug" and max(spare) > GAP) or (kind == "fitted" and min(spare) > GAP)


def main():
    lines = sys.stdin.read().splitlines()
    wrong = blank = 0
    for line in lines:
        kind, document = line.split(" ", 1)
        found = gaps(document)
        if found is None and kind == "roomy":
            blank += 1  # A clip can hide everything.
        elif found is None or min(found) < -SPILL or is_loose(kind, found):
            wrong += 1
            print(f"the gaps are {found} in {line}")
    print(f"{len(lines)} drawings, {blank} blank, {wrong} wrong")
    return 1 if wrong or blank * 5 >= sum(line.startswith("roomy") for line in lines) else 0


sys.exit(main())
