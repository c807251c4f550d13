"""Sets up a lab for a script to work in."""
import pathlib, zipfile
from .server import call


def unpack_old_lab(name):
    """Puts what an earlier build saved, in helpers/NAME.zip, where `running_server` will open it."""
    with zipfile.ZipFile(pathlib.Path(__file__).parent / f"{name}.zip") as saved:
        saved.extractall("data")


def add_methods(recipes):
    """Gives each method's name and recipe, by its id."""
    return {call("methods/add", details=details): details for details in recipes}


def add_signed_area(name, methods, durations, harmful=None):
    """Each method has a patch of each duration, is clean from 10 minutes, and does harm at `harmful`.

    The last method is signed off. Gives the area's id.
    """
    area = call("areas/add", details=dict(painting="Cycle", name=name, pigment="azurite", notes=""))
    for method, details in methods.items():
        for minutes in durations:
            patch = dict(method_id=method, minutes=minutes, applied_on="2020-01-01", note="")
            number = call("patches/record", area_id=area, seen=details, patch=patch)
            level = "clean_enough" if minutes >= 10 else "unchanged"
            call("ratings/rate", area_id=area, number=number, cleanliness=level)
            if minutes == harmful:
                call("reports/add", area_id=area, number=number, harm="salts", description="")
    basis = call("review/dossier", area_id=area, method_id=method)["basis"]
    call("sign_offs/sign", area_id=area, method_id=method, opened=basis, instructions="")
    return area
