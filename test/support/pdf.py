"""Reads the text and the pictures of each page of a PDF. It only knows what Chromium writes."""
import re
import unicodedata
import zlib
from dataclasses import dataclass


@dataclass
class Run:
    """A piece of text, and where its baseline starts, in points from the bottom left corner."""
    x: float
    y: float
    text: str


@dataclass
class Picture:
    """A bitmap's width and height in pixels, and its edges on the page, in points."""
    pixels: tuple
    left: float
    right: float
    bottom: float
    top: float
    is_cut_off: bool

    def stretch(self):
        """This is 1 in its true proportions, and more if it's too tall."""
        return (self.top - self.bottom) / (self.right - self.left) * self.pixels[0] / self.pixels[1]


@dataclass
class Page:
    runs: list
    pictures: list = ()

    def text(self):
        return tidy(" ".join(run.text for run in self.runs))

    def lines(self):
        """From the top down. Whatever is printed over a line becomes part of it."""
        lines = []
        for run in sorted(self.runs, key=lambda run: -run.y):
            if not lines or lines[-1][0].y - run.y > 8:
                lines.append([])
            lines[-1].append(run)
        return [Page(sorted(line, key=lambda run: run.x)).text() for line in lines]


def tidy(text):
    return " ".join(unicodedata.normalize("NFKC", text).split())


def pages(pdf):
    objects = dict(re.findall(r"^(\d+) 0 obj\n(.*?)\nendobj$", pdf.decode("latin-1"), re.S | re.M))

    def stream(owner, key):
        body = objects[re.search(rf"/{key} (\d+) 0 R", owner)[1]]
        return zlib.decompress(body.partition("stream\n")[2].encode("latin-1")).decode("latin-1")

    def under(node):
        if kids := re.search(r"/Kids \[(.*?)\]", node, re.S):
            return [page for kid in re.findall(r"(\d+) 0 R", kids[1]) for page in under(objects[kid])]
        fonts = {name: glyphs(stream(objects[at], "ToUnicode")) for name, at in re.findall(r"(/F\d+) (\d+) 0 R", node)}
        drawn = {name: objects[at] for name, at in re.findall(r"(/X\d+) (\d+) 0 R", node)}
        bitmaps = {name: pixels(body) for name, body in drawn.items() if "/Subtype /Image" in body}
        return [read_page(stream(node, "Contents"), fonts, bitmaps)]

    return under(objects[re.search(rb"/Pages (\d+) 0 R", pdf)[1].decode()])


def pixels(bitmap):
    return tuple(int(re.search(rf"/{side} (\d+)", bitmap)[1]) for side in ["Width", "Height"])


def glyphs(cmap):
    """The text that each of a font's codes, in hex, stands for."""
    entries = cmap.partition("endcodespacerange")[2]
    found = {code: bytes.fromhex(text).decode("utf-16-be") for code, text in re.findall(r"^<(\w+)> <(\w+)>$", entries, re.M)}
    for first, last, letter in re.findall(r"^<(\w+)> <(\w+)> <(\w+)>$", entries, re.M):
        for step in range(int(last, 16) - int(first, 16) + 1):
            found[f"{int(first, 16) + step:0{len(first)}X}"] = chr(int(letter, 16) + step)
    return found


def moved(x, y, transforms):
    for a, b, c, d, e, f in reversed(transforms):
        x, y = a * x + c * y + e, b * x + d * y + f
    return x, y


def read_page(content, fonts, bitmaps):
    """Leaves out text that starts outside a rectangle that clips it, since that isn't printed."""
    found, pictures, saved, transforms, clips = [], [], [], [], []
    for line in content.splitlines():
        match line.split():
            case ["q"]:
                saved.append((transforms, clips))
            case ["Q"]:
                transforms, clips = saved.pop()
            case [*numbers, "cm"]:
                transforms = transforms + [[float(it) for it in numbers]]
            case [*numbers, "re"]:
                x, y, width, height = map(float, numbers)
                box = [sorted(ends) for ends in zip(moved(x, y, transforms), moved(x + width, y + height, transforms))]
            case ["h"]:
                box = None
            case ["W" | "W*", "n"] if box:
                clips = clips + [box]
            case [name, "Do"] if name in bitmaps:
                (left, right), (bottom, top) = [sorted(ends) for ends in zip(moved(0, 0, transforms), moved(1, 1, transforms))]
                overhangs = [max(xs[0] - left, right - xs[1], ys[0] - bottom, top - ys[1]) for xs, ys in clips]
                pictures.append(Picture(bitmaps[name], left, right, bottom, top, any(it > 1 for it in overhangs)))
            case [name, _, "Tf"]:
                font = fonts[name]
            case [*_, x, y, "Tm"]:
                run = Run(*moved(float(x), float(y), transforms), "")
                if all(xs[0] - 1 <= run.x <= xs[1] and ys[0] <= run.y <= ys[1] for xs, ys in clips):
                    found.append(run)
            case [*_, codes, "Tj"]:
                digits = len(next(iter(font)))
                run.text += "".join(font.get(code, "?") for code in re.findall(rf"\w{{{digits}}}", codes))
    return Page(found, pictures)
