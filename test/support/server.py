"""Starts the built server, and talks to it as a console does."""
import contextlib
import json
import os
import socket
import subprocess

PORT = int(os.environ["PORT"])


def write_files(stars, instrument):
    with open("stars.csv", "w") as file:
        file.write("id,ra,dec,pmra,pmdec,mag\n")
        file.writelines("%s,%.9f,%.9f,%.3f,%.3f,%.3f\n" % star for star in stars)
    with open("instrument.json", "w") as file:
        json.dump(instrument, file)


def command(epoch=2016):
    return [os.environ["PROGRAM"], "--listen", f"127.0.0.1:{PORT}", "--catalog", "stars.csv",
            "--epoch", str(epoch), "--instrument", "instrument.json"]


def sample_instrument():
    with open(os.path.join(os.path.dirname(__file__), "../../sample/instrument.json")) as file:
        return json.load(file)


@contextlib.contextmanager
def running(epoch=2016):
    server = subprocess.Popen(command(epoch), stdout=subprocess.PIPE)
    try:
        assert server.stdout.readline().startswith(b"listening"), "the server didn't start"
        yield server
        server.terminate()
        assert server.wait(10) == 0, "the server didn't stop cleanly"
    finally:
        server.kill()


class Console:
    def __init__(self, address="127.0.0.1"):
        self.socket = socket.socket(socket.AF_INET, socket.SOCK_DGRAM)
        self.socket.settimeout(30)
        self.socket.bind((address, 0))
        self.socket.connect(("127.0.0.1", PORT))
        self.token = None
        self.send(dict(ra=0, dec=0, angle=0, rotation=0))
        self.token = self.receive()["token"]

    def send(self, pick, id="1", size=0):
        request = json.dumps(dict(id=id, token=self.token, pick=pick))
        self.socket.send(request.ljust(size).encode())

    def receive(self):
        return json.loads(self.socket.recv(65535))

    def ask(self, pick):
        self.send(pick)
        return self.receive()["answer"]
