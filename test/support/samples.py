"""Parts of designs and materials, as the page saves them."""


def ring(feather, sockets, colors, left, center, right):
    lengths = {"left_length": left, "center_length": center, "right_length": right}
    return {"feather": feather, "sockets": sockets, "colors": colors, **lengths}


def materials_with(**given):
    return {"weights": [], "bundle_sizes": [], "store": [], "prices": [], "is_stand_in": False, **given}
