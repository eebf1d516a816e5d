"""Runs the built server, whose path is in PROGRAM, on the port in PORT."""
import os
import subprocess
import tempfile


class Server:
    """It runs for the length of a `with`, and has its own folder of data."""

    def __init__(self, memory=None):
        self.folder = tempfile.TemporaryDirectory(dir=".")
        self.settings = {
            "DATA": self.folder.name,
            "ORGANIZER_NAME": "olga",
            "ORGANIZER_PASSWORD": "olga password",
        }
        if memory:
            self.settings["STET_MEMORY"] = memory

    def __enter__(self):
        self.start()
        return self

    def __exit__(self, *_):
        self.kill()
        self.folder.cleanup()

    def start(self):
        self.process = subprocess.Popen(
            [os.environ["PROGRAM"]], env=os.environ | self.settings, stdout=subprocess.PIPE
        )
        assert self.process.stdout.readline(), "the server didn't start"

    def stop(self):
        self.process.terminate()
        assert self.process.wait(30) == 0, "the server didn't stop cleanly"

    def kill(self):
        self.process.kill()
        self.process.wait()

    def restart(self):
        self.stop()
        self.start()

    def count_pictures(self):
        return len(os.listdir(os.path.join(self.folder.name, "pictures")))
