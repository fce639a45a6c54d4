"""Starts the built server, and talks to it as a console does."""
import contextlib
import json
import os
import socket
import subprocess
from math import cos, pi, sin

PORT = int(os.environ["PORT"])


def write_files(stars, instrument):
    with open("stars.csv", "w") as file:
        file.write("id,ra,dec,pmra,pmdec,mag\n")
        file.writelines("%s,%.9f,%.9f,%.3f,%.3f,%.3f\n" % star for star in stars)
    with open("instrument.json", "w") as file:
        json.dump(instrument, file)


def command(epoch=2016):
    return [os.environ["PROGRAM"], "--listen", f"127.0.0.1:{PORT}", "--catalog", "stars.csv",
            "--epoch", str(epoch), "--instrument", "instrument.json"]


def sample_instrument():
    with open(os.path.join(os.path.dirname(__file__), "../../sample/instrument.json")) as file:
        return json.load(file)


THINNEST_ARM = dict(sample_instrument(), field_radius=3600, pivot_y=-4000, min_extension=0,
                    max_extension=8000, max_swing=90, arm_width=1, head_radius=1, clearance=0,
                    neighbor_radius=30)


def circle(radius):
    """Returns as many offsets as a pick can have."""
    return [dict(x=radius * cos(i * pi / 8), y=radius * sin(i * pi / 8)) for i in range(16)]


@contextlib.contextmanager
def running(epoch=2016, cores=None, megabytes=None):
    cpus = sorted(os.sched_getaffinity(0))[:cores]
    limit = dict(STET_MEMORY=f"{megabytes}M") if megabytes else {}
    server = subprocess.Popen(command(epoch), stdout=subprocess.PIPE, env=os.environ | limit,
                              preexec_fn=lambda: os.sched_setaffinity(0, cpus))
    try:
        assert server.stdout.readline().startswith(b"listening"), "the server didn't start"
        yield server
        server.terminate()
        assert server.wait(10) == 0, "the server didn't stop cleanly"
    finally:
        server.kill()


class Console:
    def __init__(self, address="127.0.0.1", timeout=30):
        self.socket = socket.socket(socket.AF_INET, socket.SOCK_DGRAM)
        self.socket.settimeout(timeout)
        self.socket.bind((address, 0))
        self.socket.connect(("127.0.0.1", PORT))
        self.token = None
        self.send(dict(ra=0, dec=0, angle=0, rotation=0))
        self.token = self.receive()["token"]

    def send(self, pick, id="1", size=0):
        request = json.dumps(dict(id=id, token=self.token, pick=pick))
        self.socket.send(request.ljust(size).encode())

    def receive(self):
        return json.loads(self.socket.recv(65535))

    def ask(self, pick):
        self.send(pick)
        return self.receive()["answer"]
