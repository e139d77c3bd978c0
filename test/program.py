"""Runs $PROGRAM in the current folder."""
import collections
import os
import subprocess
from xml.etree import ElementTree

Run = collections.namedtuple("Run", "exit_code stdout stderr")


def map_text(homes, separator="\t"):
    return "".join("%s%s%s\n" % (gene, separator, species) for gene, species in homes.items())


class Inputs(collections.namedtuple("Inputs", "species genes map")):
    """The text of the three files, each of which is saved under its field's name."""

    def run(self, *options, seconds=None):
        """Returns all that a run says, even if it's refused."""
        for name, text in self._asdict().items():
            with open(name, "w", encoding="utf-8") as file:
                file.write(text)

        command = [os.environ["PROGRAM"], *self._fields, *options]
        done = subprocess.run(command, capture_output=True, timeout=seconds)
        return Run(done.returncode, done.stdout.decode(), done.stderr.decode())

    def output(self, *options, seconds=None):
        """Returns what's printed by a run that has to succeed."""
        run = self.run(*options, seconds=seconds)
        assert run.exit_code == 0, (run.exit_code, run.stderr)
        return run.stdout

    def picture(self, *options):
        """Returns the SVG's root."""
        return ElementTree.fromstring(self.output(*options))

    def table(self, *options, seconds=None):
        """Returns each branch's name and counts."""
        lines = self.output("--table", *options, seconds=seconds).splitlines()
        rows = [line.split("\t") for line in lines[1:]]
        return [(name, list(map(int, counts))) for name, *counts in rows]
