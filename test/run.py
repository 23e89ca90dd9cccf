#!/usr/bin/env python3
"""Runs the built program on the example and on a very large core, and reads its SVG as XML."""
import hashlib
import os
import random
import subprocess
from pathlib import Path
from xml.etree import ElementTree

EXAMPLE = Path(__file__).resolve().parent.parent / "example"


def run(*arguments, exit_code=0):
    ended = subprocess.run([os.environ["PROGRAM"], *arguments], capture_output=True)
    assert ended.returncode == exit_code, (ended.returncode, ended.stderr)
    return ended.stdout.decode()


def draw(*arguments, exit_code=0):
    run(*arguments, "-o", "out.svg", exit_code=exit_code)
    return ElementTree.parse("out.svg")


def find(image, class_name):
    return image.findall(f".//*[@class='{class_name}']")


def test_example():
    command = [EXAMPLE / "counts.csv", "-d", EXAMPLE / "dates.csv"]
    command += ["-s", "Trees", "-s", "Shrubs", "-s", "Herbs"]

    image = draw(*command, exit_code=3)
    assert [label.text for label in find(image, "flagged")] == ["HM-8: 6120", "HM-3: 5480"]
    assert not find(image, "age")

    image = draw(*command, "--reject", "HM-8", "--title", "<Mere> & 'moss'\x01")
    assert find(image, "title")[0].text == "<Mere> & 'moss'\ufffd"
    assert [int(label.text) for label in find(image, "age")] == list(range(0, 15000, 1000))
    assert len(find(image, "silhouette")) == 23
    assert len(find(image, "zone-line")) == 3

    # This pins the example's default diagram byte for byte. Look at the picture before changing it.
    full = run(*command, "--reject", "HM-8")
    assert hashlib.sha256(full.encode()).hexdigest().startswith("f43a1fbe005f5da4")

    # This is README.md's diagram for an A4 page.
    choice = "--summary --min 20 --show Cerealia-type --hide-group Spores --hide-group Aquatics"
    page = draw(*command, *f"--reject HM-8 {choice} --scale 0.6 --height 400".split()).getroot()
    assert int(page.get("width")) <= 1123 and int(page.get("height")) <= 794

    # Its subzones' lines get round dots from the group around them, and no style overrides that.
    image = draw(*command, "--reject", "HM-8", "--zones", "7", "--subzones")
    groups = image.findall(".//*[@class='subzone-line']/..")
    assert [(group.get("stroke-dasharray"), group.get("stroke-linecap")) for group in groups] == [
        ("0.1 3.9", "round")
    ] * 2
    assert "subzone" not in image.find("{*}style").text


def test_large_core():
    """The vegetation changes every 2,000 samples, and the zones have to find those changes."""
    samples, taxa, zone_size = 10_000, 300, 2_000
    rng = random.Random(1)
    with open("large.csv", "w") as file:
        print("taxon,group", *range(samples), sep=",", file=file)
        for taxon in range(taxa):
            means = [rng.randrange(100) for _ in range(samples // zone_size)]
            counts = (means[depth // zone_size] + rng.getrandbits(3) for depth in range(samples))
            print(f"Taxon {taxon},Trees", *counts, sep=",", file=file)

    rows = run("large.csv", "-s", "Trees", "--make", "zones").splitlines()[1:]
    assert [int(row.split(",")[1]) for row in rows] == list(range(0, samples, zone_size))

    image = draw("large.csv", "-s", "Trees")
    assert len(find(image, "silhouette")) == taxa
    assert len(find(image, "branch")) == samples - 1

    choice = ["large.csv", "-s", "Trees", "--hide-group", "Trees", "--show", "Taxon 7", "--summary"]
    image = draw(*choice)
    assert (len(find(image, "summary-band")), len(find(image, "silhouette"))) == (1, 2)

    header, *rows = (row.split(",")[3:] for row in run(*choice, "--make", "curves").splitlines())
    assert header == ["Total Trees", "Taxon 7", "Other Trees (299 taxa)"]
    assert [row[0] for row in rows] == ["100"] * samples

    # With a piece for every sample, each has its own code, and the diagram agrees with the table.
    finest = [*choice, "--zones", str(samples), "--subzones", "--height", "1000000"]
    rows = [row.split(",") for row in run(*finest, "--make", "zones").splitlines()[1:]]
    assert len({row[0] for row in rows}) == samples
    labels = sorted(find(draw(*finest), "zone"), key=lambda label: float(label.get("y")))
    assert [label.text for label in labels] == [f"{row[0]} · {row[6]}" for row in rows]


def test_long_warnings():
    """However many samples are thin, all are named, and the output comes after the warnings."""
    depths = [*range(9_998), 9_999, 9_998]
    with open("thin.csv", "w") as file:
        print("taxon,group", *depths, sep=",", file=file)
        print("Pinus,Trees" + ",99.5" * len(depths), file=file)

    command = [os.environ["PROGRAM"], "thin.csv", "-s", "Trees", "--make", "percentages"]
    lines = subprocess.check_output(command, stderr=subprocess.STDOUT).decode().splitlines()
    thin = ", ".join(f"{depth} cm (99.5)" for depth in sorted(depths))
    assert lines[:3] == [
        f"pollen: under 100 grains in the base count: {thin}",
        "pollen: depths out of order in the header: 9997, 9999, 9998",
        "depth,age,base count,Pinus",
    ]


test_example()
test_large_core()
test_long_warnings()
